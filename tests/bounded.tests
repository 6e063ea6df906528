// The memory doesn't deafen a high quantile in noise that has an upper limit.
import cfar { Detector, Settings }
import random

test "the highest quantiles find plain peaks in uniform noise" {
  set_time_limit(120s)
  method = cfar.Method.ranked(each(0.99, 1.0))
  var detector = Detector.new(Settings { ..Settings.grid(32, 64, 1e-3), method })
  var rng = random.new(1), alarms = 0, peaks = 0
  for frame_number in 0..3000 {
    report = detector.detect(List.filled_by(32 * 64, _ => 2.0 * rng.float()))
    detector.confirm_empty(report)
    if frame_number >= 2000 { alarms += report.alarm_count() }
  }

  expect F64(alarms) / (32.0 * 64.0 * 1000.0) <= 0.0013

  cell = 16 * 64 + 32
  for frame_number in 0..400 {
    var frame = List.filled_by(32 * 64, _ => 2.0 * rng.float())
    if frame_number % 10 == 0 { frame[cell] = 2.8 }
    report = detector.detect(frame)
    if frame_number % 10 == 0 { peaks += Int(frame[cell] > report.thresholds[cell]) }
  }

  expect peaks >= 36
}
