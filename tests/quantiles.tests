// The clutter memory serves a ranked detector as it does an averaging one, at any quantile.
import cfar { Axis, Clutter, Detector, Method, Settings }
import random
import ../inner/samples { Percent }
import ./frames { Texture, flat_with, found, frame_of, noise }
import ./trials { marked_share }

const quantiles: List<F64> = [0.25, 0.5, 0.75, 0.95, 1.0]

fn ranked_line(cells: Size, quantile: F64) -> Settings {
  Settings { ..Settings.line(cells, 1e-3), method: :ranked(quantile) }
}

test "the memory misses few of the plain peaks that are found without it" {
  set_time_limit(120s)
  settings = ranked_line(256, each(quantiles))
  without = marked_share(
    Settings { ..settings, clutter: none },
    seed: 1,
    period: 20,
    mark: reading => reading + 12.0,
  )
  expect without >= 0.6
  expect marked_share(settings, seed: 1, period: 20, mark: reading => reading + 12.0)
    >= without - 0.1
}

test "clutter that fluctuates raises an alarm in at most one frame of a hundred" {
  set_time_limit(120s)
  settings = ranked_line(256, each(quantiles))
  expect marked_share(settings, seed: 1, period: 1, mark: reading => reading * 1000.0) <= 0.01
}

test "with the memory on, noise alone raises from a tenth of the chosen rate to just over it" {
  set_time_limit(120s)
  var detector = Detector.new(ranked_line(256, each(quantiles))), rng = random.new(2), alarms = 0
  for frame_number in 0..4000 {
    report = detector.detect(noise(edit rng, 256))
    if frame_number >= 500 { alarms += report.alarm_count() }
  }

  expect 0.0001 <= F64(alarms) / (256.0 * 3500.0) <= 0.0013
}

// Says which of 400 frames report a hum that never varies.
fn hum_reports(settings: Settings) -> List<Bool> {
  var detector = Detector.new(settings)
  List.filled_by(400, _ => found(detector.detect(flat_with(100, [(50, 100.0)]))).has([50]))
}

test "steady clutter stops being reported, even when the multiplier is near 1" {
  line = ranked_line(100, each(quantiles))
  reports = hum_reports(each(line, Settings { ..line, first_multiplier: 1.05 }))
  expect not reports[..8].has(false) and not reports[300..].has(true)
}

test "an averaging detector reports steady clutter until its mean has caught up" {
  line = Settings.line(100, 1e-3)
  expect hum_reports(line) == List.filled_by(400, at => at < 12)
  expect hum_reports(Settings { ..line, first_multiplier: 1.05 })
    == List.filled_by(400, at => at < 103)
}

test "a burst doesn't change a median's threshold for the next peak" {
  var detector = Detector.new(ranked_line(100, 0.5))
  for _ in 0..100 { _ = detector.detect(flat_with(100, [])) }
  var undisturbed = copy detector
  _ = detector.detect(List.filled_by(100, cell => if 45 <= cell <= 54 { 1e6 } else { 1.0 }))

  peak = flat_with(100, [(50, 20.0)])
  report = detector.detect(peak)
  expect found(report) == [[50]]
  expect report.thresholds[50] == undisturbed.detect(peak).thresholds[50]
}

test "with the memory off, a median has the textbook threshold" {
  var detector = Detector.new(Settings { ..ranked_line(100, 0.5), clutter: none })
  expect detector.detect(flat_with(100, [])).thresholds[50].to_fixed(2) == "12.83"
}

type Training = Int where 2 <= it <= 6

// A small line or grid, in which most cells are near an edge.
data LineOrGrid { percent: Percent, is_grid: Bool, training: Training }

const drawn_cells = 64

fn LineOrGrid.settings(self, rate: F64) -> Settings {
  method = Method.ranked(F64(@percent) / 100.0)
  if @is_grid {
    axis = Axis { cells: 8, guard: 0, training: @training }
    return Settings { rows: axis, columns: axis, false_alarm_rate: rate, method }
  }

  columns = Axis { cells: drawn_cells, guard: 2, training: 4 * @training }
  Settings { ..Settings.line(drawn_cells, rate), columns, method }
}

// The chance that a peak of this strength is found, in any cell of textbook noise.
fn chance_of_finding(settings: Settings, strength: F64, seed: Int) -> F64 {
  var detector = Detector.new(settings), rng = random.new(seed), total = 0.0
  for frame_number in 0..300 {
    thresholds = detector.detect(noise(edit rng, drawn_cells)).thresholds
    if frame_number >= 150 {
      total += thresholds.sum(threshold => min((strength - threshold).exp(), 1.0))
    }
  }

  total / F64(150 * drawn_cells)
}

test "in plain noise, no quantile loses a peak to the memory that averaging would find" (
  drawn: LineOrGrid,
  seed: Int,
) {
  set_time_limit(120s)
  settings = drawn.settings(each(1e-6, 1e-3, 0.03))
  strength = 1.6 * Detector.new(Settings { ..settings, method: :average }).multiplier
  without = chance_of_finding(Settings { ..settings, clutter: none }, strength, seed)
  expect chance_of_finding(settings, strength, seed) >= without - 0.02
}

test "steady clutter stops being reported in any cell, whatever the quantile and the multiplier" (
  drawn: LineOrGrid,
  place: u8,
) {
  set_time_limit(120s)
  var detector = Detector.new(Settings {
    ..drawn.settings(each(1e-9, 1e-3, 0.9)),
    clutter: Clutter { memory: 2 },
    first_multiplier: each(1.000001, 1.05, 4.0, 1000.0),
  })

  frame = flat_with(drawn_cells, [(Int(place) % drawn_cells, 1e6)])
  for frame_number in 0..70 {
    report = detector.detect(frame)
    if frame_number >= 60 { expect report.alarm_count() == 0 }
  }
}

// The share of frames in which a cell raises an alarm, once it has long been `strength` times as
// loud as the others.
fn clutter_rate(
  edit detector: Detector,
  kind: Texture,
  cell: Int,
  strength: F64,
  seed: Int,
) -> F64 {
  var rng = random.new(seed), alarms = 0
  for frame_number in 0..1500 {
    var frame = frame_of(kind, edit rng, drawn_cells)
    frame[cell] *= strength
    report = detector.detect(frame)
    if frame_number >= 500 { alarms += Int(frame[cell] > report.thresholds[cell]) }
  }

  F64(alarms) / 1000.0
}

test "clutter that fluctuates is held near the chosen rate in any cell, whatever the quantile" (
  drawn: LineOrGrid,
  place: u8,
  seed: Int,
) {
  set_time_limit(120s)
  var detector = Detector.new(drawn.settings(0.01))
  expect clutter_rate(edit detector, :textbook, Int(place) % drawn_cells, each(4.0, 1e6), seed)
    <= 0.05
}

test "in any kind of noise, confirming reaches the chosen rate, and clutter is then held near it" {
  set_time_limit(120s)
  kind = each(Texture.all)
  method = Method.ranked(each(0.1, 0.25, 0.5, 0.95, 1.0))
  var detector = Detector.new(Settings { ..Settings.line(drawn_cells, 0.01), method })
  var rng = random.new(3), alarms = 0
  for frame_number in 0..4000 {
    report = detector.detect(frame_of(kind, edit rng, drawn_cells))
    detector.confirm_empty(report)
    if frame_number >= 3000 { alarms += report.alarm_count() }
  }

  // The goal is 640.
  expect 580 <= alarms <= 700
  expect clutter_rate(edit detector, kind, 32, 100.0, 4) <= 0.05
}

test "a quantile whose multiplier is near 1 in any noise isn't deafened in steady noise" {
  var detector = Detector.new(Settings { ..Settings.grid(13, 13, 0.01), method: :ranked(1.0) })
  expect detector.multiplier == 1.000001

  // The peak is 6 standard deviations high.
  var rng = random.new(5)
  for _ in 0..300 { _ = detector.detect(frame_of(:steady, edit rng, 169)) }
  var frame = frame_of(:steady, edit rng, 169)
  frame[84] = 10_600.0
  expect found(detector.detect(frame)).has([84])
}

test "clutter that fades slowly is held too" {
  set_time_limit(120s)
  var detector = Detector.new(ranked_line(40, each(quantiles))), rng = random.new(6)
  var real = 0.0, imaginary = 0.0, alarms = 0
  for frame_number in 0..10_500 {
    real = 0.9 * real + rng.normal()
    imaginary = 0.9 * imaginary + rng.normal()
    var frame = noise(edit rng, 40)
    frame[20] += 100.0 * (real * real + imaginary * imaginary)
    report = detector.detect(frame)
    if frame_number >= 500 { alarms += Int(frame[20] > report.thresholds[20]) }
  }

  expect alarms <= 100
}

test "clutter that comes and goes is learned from confirmed frames at any quantile" {
  var detector = Detector.new(Settings { ..ranked_line(100, each(quantiles)), noise_floor: 1.0 })
  first = detector.multiplier
  for frame_number in 0..400 {
    frame = flat_with(100, [(50, if frame_number % 4 == 0 { 1000.0 } else { 1.0 })])
    detector.confirm_empty(detector.detect(frame))
  }

  expect detector.multiplier < 1.1 * first
  expect found(detector.detect(flat_with(100, [(10, 60.0), (50, 1000.0)]))) == [[10]]
}
