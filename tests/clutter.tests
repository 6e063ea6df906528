import cfar { Clutter, Detector, Method, Settings }
import random
import ./frames { flat_with, found, noise }

fn detector_with(clutter: Clutter?) -> Detector {
  Detector.new(Settings { ..Settings.line(100, 1e-3), clutter })
}

// Shows the detector one peak in frame after frame, and counts how many report it.
fn times_reported(edit detector: Detector, reading: F64, frames: Int) -> Int {
  var count = 0
  for _ in 0..frames {
    count += detector.detect(flat_with(100, [(50, reading)])).alarm_count()
  }

  count
}

test "a peak that stays becomes clutter, and a stronger one there is still found" {
  var detector = detector_with(Clutter {})
  expect times_reported(edit detector, 100.0, 12) == 12
  expect times_reported(edit detector, 100.0, 200) == 0
  expect times_reported(edit detector, 2000.0, 1) == 1
}

test "with power and a noise floor, clutter is still learned" {
  var detector = Detector.new(Settings { ..Settings.line(100, 1e-3), noise_floor: 1.0 })
  expect times_reported(edit detector, 100.0, 200) == 12
}

test "a peak is first remembered when it has lasted for the persistence" {
  persistence = each(1, 2, 5)
  var detector = detector_with(Clutter { persistence, memory: 1 })
  expect times_reported(edit detector, 100.0, 20) == persistence
}

test "passing peaks leave no trace, however strong they are" {
  var detector = detector_with(Clutter {})
  for _ in 0..10 {
    expect times_reported(edit detector, 1e200, 7) == 7
    expect detector.detect(flat_with(100, [])).backgrounds[50] == 1.0
  }
}

test "a burst that's too wide to raise an alarm doesn't hide the next peak" {
  var detector = detector_with(Clutter {})
  _ = times_reported(edit detector, 1.0, each(0, 7, 100))
  burst = List.filled_by(100, cell => if 45 <= cell < 55 { 1e6 } else { 1.0 })
  expect detector.detect(burst).alarm_count() == 0
  expect times_reported(edit detector, 20.0, 1) == 1
}

test "a passing peak that a stronger one masked doesn't hide the next peak" {
  var detector = detector_with(Clutter {})
  _ = times_reported(edit detector, 1.0, 100)
  expect found(detector.detect(flat_with(100, [(40, 1e5), (50, 1e4)]))) == [[40]]
  expect times_reported(edit detector, 20.0, 1) == 1
}

test "a passing peak on top of one that's becoming clutter doesn't hide the next peak" {
  var detector = detector_with(Clutter {})
  expect times_reported(edit detector, 100.0, 9) == 9
  expect times_reported(edit detector, 1e6, 1) == 1
  expect times_reported(edit detector, 2000.0, 1) == 1
}

type FrameNumber = Int where 0 <= it <= 30
type Persistence = Int where 2 <= it <= 9

test "no burst that's shorter than the persistence leaves a trace, whatever its shape or timing" (
  frames_before: FrameNumber,
  hum_start: FrameNumber,
  persistence: Persistence,
  seed: Int,
) {
  var detector = Detector.new(Settings {
    ..each(Settings.line(49, 1e-3), Settings.grid(7, 7, 1e-3)),
    method: each(Method.average, Method.ranked(0.75)),
    clutter: Clutter { persistence },
  })

  var rng = random.new(seed)
  for frame_number in 0..frames_before {
    var frame = noise(edit rng, 49)
    if frame_number >= hum_start { frame[24] += 100.0 }
    _ = detector.detect(frame)
  }

  var undisturbed = copy detector
  share = rng.float()
  in_burst = List.filled_by(49, _ => rng.chance(share))
  for _ in 0..rng.between(1, persistence - 1) {
    _ = detector.detect(in_burst.map(is_in => if is_in { 1e5 / (1.0 - rng.float()) } else { 1.0 }))
  }

  next = noise(edit rng, 49)
  (with_burst, without) = (detector.detect(next).thresholds, undisturbed.detect(next).thresholds)
  for cell, is_in in in_burst {
    if is_in { expect with_burst[cell] == without[cell] }
  }
}

test "a wide rise that lasts is learned, though it raises no alarm" {
  var detector = detector_with(Clutter { memory: 1 })
  _ = times_reported(edit detector, 1.0, 100)
  for _ in 0..each(8, 20) { _ = detector.detect(List.filled(100, 1000.0)) }
  expect detector.detect(flat_with(100, [])).backgrounds[50] == 1000.0
}

test "clutter fades when it's gone" {
  var detector = detector_with(Clutter {})
  _ = times_reported(edit detector, 100.0, 200)
  expect times_reported(edit detector, 20.0, 1) == 0
  _ = times_reported(edit detector, 1.0, 200)
  expect times_reported(edit detector, 20.0, 1) == 1
}

test "clutter can be forgotten at once" {
  var detector = detector_with(Clutter {})
  _ = times_reported(edit detector, 100.0, 200)
  detector.forget_clutter()
  expect times_reported(edit detector, 100.0, 200) == 12
}

test "with the memory off, a steady peak is always reported" {
  var detector = detector_with(none)
  expect times_reported(edit detector, 100.0, 200) == 200
}

test "clutter that fluctuates is learned too, and the memory adds no false alarms" {
  strength = each(5.0, 30.0, 1e4)
  var detector = detector_with(Clutter {}), rng = random.new(2), in_clutter = 0, in_all = 0
  for frame_number in 0..1200 {
    var frame = noise(edit rng, 100)
    frame[50] *= strength
    report = detector.detect(frame)
    if frame_number >= 200 {
      in_clutter += found(report).count(cells => cells.has(50))
      in_all += report.alarm_count()
    }
  }

  expect in_clutter <= 5 and in_all <= 100
}

test "a refused frame isn't remembered" {
  var detector = detector_with(Clutter { persistence: 1, memory: 1 })
  expect detector.detect(flat_with(100, [(50, 100.0), (99, -1.0)])) fails :bad_reading(99)
  expect times_reported(edit detector, 100.0, 1) == 1
}

expect detector_with(Clutter { persistence: 0 }) fails :bad_clutter
expect detector_with(Clutter { memory: 0 }) fails :bad_clutter
