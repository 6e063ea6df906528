import cfar { Detector, Method, Settings }
import random
import ./frames { Texture, flat_with, found, frame_of, noise }

const crowded: List<(Int, F64)> = [(10, 50.0), (40, 50.0), (70, 50.0)]

fn confirm(edit detector: Detector, frame: [F64]) { detector.confirm_empty(detector.detect(frame)) }

// A detector that has seen the first frames, which can't move the multiplier.
fn started(settings: Settings) -> Detector {
  var detector = Detector.new(settings)
  for _ in 0..8 { _ = detector.detect(flat_with(settings.columns.cells, [])) }
  detector
}

test "too many alarms raise the multiplier, and too few lower it" {
  var detector = started(Settings.line(100, 0.02))
  first = detector.multiplier
  report = detector.detect(flat_with(100, crowded))
  expect report.alarm_count() == 3 and detector.multiplier == first

  detector.confirm_empty(report)
  raised = detector.multiplier
  expect raised > first

  confirm(edit detector, flat_with(100, crowded[..2]))
  expect detector.multiplier == raised

  confirm(edit detector, flat_with(100, crowded[..1]))
  expect detector.multiplier < raised
}

test "the rate approaches the chosen one, in any kind of noise" {
  set_time_limit(120s)
  kind = each(Texture.all)
  method = each(Method.average, Method.ranked(0.75))
  var detector = Detector.new(Settings { ..Settings.line(500, 0.01), method })
  var rng = random.new(3), alarms = 0
  for _ in 0..300 { confirm(edit detector, frame_of(kind, edit rng, 500)) }

  // The multiplier is left alone here, so these frames are a fair trial. The goal is 1000.
  for _ in 0..200 {
    alarms += detector.detect(frame_of(kind, edit rng, 500)).alarm_count()
  }

  expect 700 <= alarms <= 1300
}

test "the rate is reached with frames that seldom have an alarm" {
  set_time_limit(120s)
  var detector = Detector.new(Settings.line(20, 0.005)), rng = random.new(4), alarms = 0
  for frame_number in 0..12_000 {
    report = detector.detect(frame_of(:spiky, edit rng, 20))
    detector.confirm_empty(report)
    if frame_number >= 4000 { alarms += report.alarm_count() }
  }

  expect 760 <= alarms <= 840
}

test "a frame that had too many alarms doesn't lower a multiplier that has since risen" {
  var detector = Detector.new(Settings { ..Settings.line(100, 0.02), clutter: none })
  early = detector.detect(flat_with(100, [(10, 5.0), (40, 5.0), (70, 5.0)]))
  expect early.alarm_count() == 3
  for _ in 0..50 { confirm(edit detector, flat_with(100, crowded)) }
  expect detector.detect(early.readings).alarm_count() == 0

  before = detector.multiplier
  detector.confirm_empty(early)
  expect detector.multiplier == before
}

test "a batch of old reports doesn't overshoot" {
  var detector = started(Settings.line(100, 0.02))
  report = detector.detect(flat_with(100, crowded))
  for _ in 0..1000 { detector.confirm_empty(report) }
  expect 45.0 < detector.multiplier < 52.0
}

test "a frame full of peaks, confirmed by mistake, only doubles the margin" {
  settings = Settings { ..Settings.line(1000, 1e-3), method: :ranked(0.5), first_multiplier: 9.0 }
  var detector = started(settings)
  confirm(edit detector, List.filled_by(1000, cell => if cell % 4 == 0 { 1e9 } else { 1.0 }))
  expect detector.multiplier == 17.0
}

test "alarms on a background of 0 neither raise nor lower the multiplier" {
  var detector = Detector.new(Settings { ..Settings.line(100, 1e-3), clutter: none })
  first = detector.multiplier
  confirm(edit detector, List.filled_by(100, cell => F64(Int(cell == 50))))
  expect detector.multiplier == first
}

test "the multiplier stops at its limits, and comes back from the lower one" {
  settings = Settings { ..Settings.line(100, 0.02), method: :ranked(0.5), clutter: none }
  var high = Detector.new(Settings { ..settings, first_multiplier: 1e50 })
  confirm(edit high, flat_with(100, [(10, 1e99), (40, 1e99), (70, 1e99)]))
  expect high.multiplier == 1e50

  var low = Detector.new(settings), rng = random.new(5)
  for _ in 0..500 { confirm(edit low, flat_with(100, [])) }
  expect low.multiplier == 1.000001
  for _ in 0..40 { confirm(edit low, noise(edit rng, 100)) }
  expect low.multiplier > 4.0
}

test "clutter that comes and goes is learned from confirmed frames" {
  var detector = Detector.new(Settings.line(100, 1e-3))
  first = detector.multiplier
  for _ in 0..100 {
    confirm(edit detector, flat_with(100, [(50, 1000.0)]))
    confirm(edit detector, flat_with(100, []))
  }

  expect detector.multiplier < 1.1 * first
  expect found(detector.detect(flat_with(100, [(10, 20.0), (50, 1000.0)]))) == [[10]]
}

test "a detector that carries on from a saved multiplier has the same thresholds, even at edges" {
  shape = each(Settings.line(100, 1e-3), Settings.grid(10, 10, 1e-3))
  settings = Settings { ..shape, method: each(Method.average, Method.ranked(0.75)), clutter: none }
  var saved = Detector.new(settings), rng = random.new(6)
  first = saved.multiplier
  for _ in 0..20 { confirm(edit saved, flat_with(100, crowded)) }
  expect saved.multiplier > 1.2 * first

  var resumed = Detector.new(Settings { ..settings, first_multiplier: saved.multiplier })
  frame = noise(edit rng, 100)
  expect resumed.detect(frame).thresholds == saved.detect(frame).thresholds
}

test "a saved multiplier is only read back if it's in range" {
  for number in [1.000001, 1e50] { expect cfar.Multiplier.of(number) == number }
  for number in [1.0, 1e51, F64.infinity(), F64.nan()] { expect cfar.Multiplier.of(number) is none }
}

test "a report of another size is refused" {
  var detector = Detector.new(Settings.line(100, 1e-3))
  var other = Detector.new(Settings.line(90, 1e-3))
  first = detector.multiplier
  expect detector.confirm_empty(other.detect(flat_with(90, crowded))) fails :wrong_size(100)
  expect detector.multiplier == first
}
