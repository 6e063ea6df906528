// The memory doesn't deafen a high quantile in noise that has an upper limit.
import cfar { Axis, Detector, Method, Settings }
import random
import ../inner/samples { Percent }

test "the highest quantiles find plain peaks in uniform noise" {
  set_time_limit(120s)
  method = Method.ranked(each(0.99, 1.0))
  var detector = Detector.new(Settings { ..Settings.grid(32, 64, 1e-3), method })
  var rng = random.new(1), alarms = 0, peaks = 0
  for frame_number in 0..3000 {
    report = detector.detect(List.filled_by(32 * 64, _ => 2.0 * rng.float()))
    detector.confirm_empty(report)
    if frame_number >= 2000 { alarms += report.alarm_count() }
  }

  expect F64(alarms) / (32.0 * 64.0 * 1000.0) <= 0.0013

  cell = 16 * 64 + 32
  for frame_number in 0..400 {
    var frame = List.filled_by(32 * 64, _ => 2.0 * rng.float())
    if frame_number % 10 == 0 { frame[cell] = 2.8 }
    report = detector.detect(frame)
    if frame_number % 10 == 0 { peaks += Int(frame[cell] > report.thresholds[cell]) }
  }

  expect peaks >= 36
}

type Tenths = Int where 1 <= it <= 10

// Noise that never reads over 1, and often comes close.
type Bounded = uniform(Tenths) | clipped(Tenths) | two_levels(Tenths)

fn Bounded.reading(self, edit rng: random.Rng) -> F64 {
  match self {
    :uniform(width) => 1.0 - 0.1 * F64(width) * rng.float()
    :clipped(limit) => min(-(1.0 - rng.float()).ln() / (0.25 * F64(limit)), 1.0)
    :two_levels(gap) => if rng.chance(0.5) { 1.0 } else { 1.0 - 0.1 * F64(gap) }
  }
}

// Some of that noise reads 0, so it needs a floor.
fn wrapped_grid(quantile: F64) -> Settings {
  axis = Axis { cells: 8, guard: 0, training: 4, wraps: true }
  Settings {
    rows: axis,
    columns: axis,
    false_alarm_rate: 0.01,
    method: :ranked(quantile),
    noise_floor: 0.01,
  }
}

// The mean threshold, once confirmed frames have settled the multiplier.
fn mean_threshold(settings: Settings, noise: Bounded, seed: Int) -> F64 {
  var detector = Detector.new(settings), rng = random.new(seed), total = 0.0
  for frame_number in 0..1000 {
    report = detector.detect(List.filled_by(64, _ => noise.reading(edit rng)))
    detector.confirm_empty(report)
    if frame_number >= 800 { total += report.thresholds.sum() }
  }

  total / (64.0 * 200.0)
}

test "in bounded noise, no quantile's memory lifts a threshold far past the bound" (
  from_top: Percent,
  noise: Bounded,
  seed: Int,
) {
  set_time_limit(120s)

  // Small numbers are drawn most often, and it's the highest quantiles that are at risk.
  quantile = 1.0 - 0.01 * F64(from_top - 1)

  // A quantile that can take the lower level floods whole frames with alarms, even with the memory
  // off, and then the multiplier never settles.
  if noise is :two_levels(_) and quantile < 0.75 { return }

  settings = wrapped_grid(quantile)
  without = mean_threshold(Settings { ..settings, clutter: none }, noise, seed)
  expect mean_threshold(settings, noise, seed) <= max(1.25, 1.1 * without)
}

// Cell 0's alarms in these frames of uniform noise, where it reads `clutter` times textbook noise
// too.
fn clutter_alarms(edit detector: Detector, edit rng: random.Rng, clutter: F64, frames: Int) -> Int {
  var alarms = 0
  for _ in 0..frames {
    var frame = List.filled_by(64, _ => rng.float())
    frame[0] += clutter * -(1.0 - rng.float()).ln()
    alarms += Int(frame[0] > detector.detect(frame).thresholds[0])
  }

  alarms
}

test "clutter with a tail is still held among bounded noise, and the cell recovers when it's gone" {
  var detector = Detector.new(Settings { ..wrapped_grid(1.0), first_multiplier: 1.000001 })
  var rng = random.new(2)
  _ = clutter_alarms(edit detector, edit rng, 0.0, 600)
  strength = each(1.0, 4.0, 100.0)
  _ = clutter_alarms(edit detector, edit rng, strength, 600)

  // With no limit on the scale, the rate is about 0.027 at this multiplier.
  expect clutter_alarms(edit detector, edit rng, strength, 5000) <= 160

  _ = clutter_alarms(edit detector, edit rng, 0.0, 1024)
  expect detector.detect(List.filled(64, 0.5)).thresholds[0] < 1.2
}
