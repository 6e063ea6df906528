// Frames may be confirmed from the start, while the memory is still filling.
import cfar { Detector, Settings }
import random
import ./frames { found, frame_of }

test "confirming from the start doesn't deafen a new detector, nor one that forgot its clutter" {
  set_time_limit(120s)
  var detector = Detector.new(Settings { ..Settings.line(1000, 1e-6), noise: :power(1000.0) })
  var frame = List.filled_by(1000, cell => if cell % 50 == 25 { 10.0 } else { 1.0 })
  if each(false, true) {
    for _ in 0..300 { _ = detector.detect(frame) }
    detector.forget_clutter()
  }

  for _ in 0..1000 { detector.confirm_empty(detector.detect(frame)) }
  expect detector.multiplier < 1.3

  frame[100] = 1.9
  expect found(detector.detect(frame)) == [[100]]
}

test "confirming from the start reaches the chosen rate in spiky noise" {
  set_time_limit(120s)
  var detector = Detector.new(Settings.line(256, 1e-3)), rng = random.new(1), alarms = 0
  for frame_number in 0..10_000 {
    report = detector.detect(frame_of(:spiky, edit rng, 256))
    detector.confirm_empty(report)
    if frame_number >= 5000 { alarms += report.alarm_count() }
  }

  expect 0.0008 <= F64(alarms) / (256.0 * 5000.0) <= 0.0012
}
