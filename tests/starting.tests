// Frames may be confirmed from the start, while the memory is still filling.
import cfar { Clutter, Detector, Method, Noise, Report, Settings }
import random
import ./frames { count_with_mean, flat_with, found, frame_of, mean_of_sweeps }

test "confirming from the start doesn't deafen a new detector, nor one that forgot its clutter" {
  set_time_limit(120s)
  var detector = Detector.new(Settings { ..Settings.line(1000, 1e-6), noise: :power(1000.0) })
  var frame = List.filled_by(1000, cell => if cell % 50 == 25 { 10.0 } else { 1.0 })
  if each(false, true) {
    for _ in 0..300 { _ = detector.detect(frame) }
    detector.forget_clutter()
  }

  for _ in 0..1000 { detector.confirm_empty(detector.detect(frame)) }
  expect detector.multiplier < 1.3

  frame[100] = 1.9
  expect found(detector.detect(frame)) == [[100]]
}

test "confirming from the start reaches the chosen rate in spiky noise" {
  set_time_limit(120s)
  var detector = Detector.new(Settings.line(256, 1e-3)), rng = random.new(1), alarms = 0
  for frame_number in 0..10_000 {
    report = detector.detect(frame_of(:spiky, edit rng, 256))
    detector.confirm_empty(report)
    if frame_number >= 5000 { alarms += report.alarm_count() }
  }

  expect 0.0008 <= F64(alarms) / (256.0 * 5000.0) <= 0.0012
}

type Decades = Int where 1 <= it <= 6
type Frames = Int where 1 <= it <= 16

// A line with a cell of clutter in every 40, which is there from the first frame.
data Scene { decades: Decades, is_steady: Bool, persistence: Frames, memory: Frames }

fn Scene.frame(self, edit rng: random.Rng, noise: Noise) -> List<F64> {
  List.filled_by(120, cell => {
    is_clutter = cell % 40 == 20
    mean = if is_clutter { (10.0).powi(2 + @decades) } else { 100.0 }
    if is_clutter and @is_steady { return mean }
    match noise {
      :power(sweeps) => mean * mean_of_sweeps(edit rng, sweeps)
      :counts => count_with_mean(edit rng, mean)
    }
  })
}

// At this rate the multiplier would take millions of frames to come back down. One alarm raises its
// margin by half a percent.
test "clutter that's there from the start doesn't raise the multiplier, whenever it's confirmed" (
  scene: Scene,
  is_late: Bool,
  has_forgotten: Bool,
  seed: Int,
) {
  set_time_limit(120s)
  (noise, method) = each(
    (Noise.power(16.0), Method.average),
    (Noise.power(10_000.0), Method.average),
    (Noise.power(1000.0), Method.ranked(0.25)),
    (Noise.power(1000.0), Method.ranked(1.0)),
    (Noise.counts, Method.average),
  )

  clutter = Clutter { persistence: scene.persistence, memory: 4 * scene.memory }
  var detector = Detector.new(Settings { ..Settings.line(120, 1e-9), noise, method, clutter })
  var rng = random.new(seed), reports = List<Report>()
  if has_forgotten {
    for _ in 0..100 { _ = detector.detect(scene.frame(edit rng, noise)) }
    detector.forget_clutter()
  }

  first_margin = detector.multiplier - 1.0
  for _ in 0..200 {
    report = detector.detect(scene.frame(edit rng, noise))
    if is_late { reports.push(report) } else { detector.confirm_empty(report) }
  }

  for report in reports { detector.confirm_empty(report) }
  expect detector.multiplier - 1.0 <= 1.03 * first_margin
}

test "the multiplier is first moved by the frame after the persistence" {
  persistence = each(1, 8, 30)
  var detector =
    Detector.new(Settings { ..Settings.line(100, 1e-3), clutter: Clutter { persistence } })
  for _ in 0..2 {
    first = detector.multiplier
    for _ in 0..persistence { detector.confirm_empty(detector.detect(flat_with(100, []))) }
    expect detector.multiplier == first

    detector.confirm_empty(detector.detect(flat_with(100, [])))
    expect detector.multiplier < first
    detector.forget_clutter()
  }
}

test "an alarm only raises the multiplier once its cell has learned something" {
  (flat_frames, multiplier) = each((7, "7.710"), (8, "7.796"))
  var detector = Detector.new(Settings.line(100, 1e-3))
  peak = flat_with(100, [(50, 100.0)])
  for _ in 0..flat_frames { _ = detector.detect(flat_with(100, [])) }
  for _ in flat_frames..8 { _ = detector.detect(peak) }
  ninth = detector.detect(peak)
  expect found(ninth) == [[50]]

  detector.confirm_empty(ninth)
  expect detector.multiplier.to_fixed(3) == multiplier
}

test "whether a frame can move the multiplier is settled when it's reported" {
  var detector = Detector.new(Settings.line(100, 1e-3))
  flat_reports = List.filled_by(8, _ => detector.detect(flat_with(100, [])))
  ninth = detector.detect(flat_with(100, [(50, 100.0)]))
  detector.confirm_empty(flat_reports[0])
  expect detector.multiplier.to_fixed(3) == "7.710"

  detector.forget_clutter()
  detector.confirm_empty(ninth)
  expect detector.multiplier.to_fixed(3) == "7.796"
}

test "spiky noise is corrected for, even if the memory never fills" {
  set_time_limit(120s)
  (memory, period) = each((32, 40), (1 << 56, 2000))
  var detector = Detector.new(Settings { ..Settings.line(100, 0.01), clutter: Clutter { memory } })
  var rng = random.new(2), alarms = 0
  for frame_number in 0..2000 {
    if frame_number % period == 0 { detector.forget_clutter() }
    report = detector.detect(frame_of(:spiky, edit rng, 100))
    detector.confirm_empty(report)
    if frame_number >= 1000 { alarms += report.alarm_count() }
  }

  expect 700 <= alarms <= 1300
}

test "reports can be compared" {
  var one = Detector.new(Settings.line(100, 1e-3))
  var other = copy one
  expect one.detect(flat_with(100, [(50, 20.0)])) == other.detect(flat_with(100, [(50, 20.0)]))
}
