// A sensor that has died reads 0 in every cell.
import cfar { Clutter, Detector, Settings }
import random
import ./frames { noise }

const line = Settings.line(1024, 1e-3)

fn confirm_flat(edit detector: Detector, reading: F64) {
  detector.confirm_empty(detector.detect(List.filled(1024, reading)))
}

test "confirming a dead sensor's frames doesn't end in a flood of alarms" {
  (settings, multiplier) = each(
    (line, "7.710"),
    (Settings { ..line, noise_floor: 0.1 }, "7.710"),
    (Settings { ..line, clutter: none }, "7.710"),
    (Settings { ..line, method: :ranked(0.5) }, "12.832"),
  )

  var detector = Detector.new(settings), rng = random.new(1), alarms = 0
  for _ in 0..200 { confirm_flat(edit detector, 0.0) }
  expect detector.multiplier.to_fixed(3) == multiplier

  for _ in 0..50 {
    alarms += detector.detect(noise(edit rng, 1024)).alarm_count()
  }

  expect F64(alarms) / (1024.0 * 50.0) <= 0.0015
}

test "zeros with counts, and ones with power, still lower the multiplier" {
  (kind, reading) = each((cfar.Noise.counts, 0.0), (cfar.Noise.power(1.0), 1.0))
  var detector =
    Detector.new(Settings { ..line, noise: kind, clutter: none, first_multiplier: 4.0 })
  confirm_flat(edit detector, reading)
  expect detector.multiplier.to_fixed(3) == "3.963"
}

test "a sensor that's only partly dead isn't recognized" {
  var detector = Detector.new(Settings { ..line, clutter: none, first_multiplier: 4.0 })
  report = detector.detect(List.filled(512, 0.0) + List.filled(512, 1.0))
  expect report.alarm_count() == 0

  detector.confirm_empty(report)
  expect detector.multiplier.to_fixed(3) == "3.963"
}

test "clutter fades while the sensor is dead, and the multiplier stays" {
  clutter = Clutter { persistence: 1, memory: 2 }
  var detector = Detector.new(Settings { ..Settings.line(100, 1e-3), clutter })
  _ = detector.detect(List.filled(100, 8.0))
  for background in [4.0, 2.0, 1.0] {
    report = detector.detect(List.filled(100, 0.0))
    detector.confirm_empty(report)
    expect report.backgrounds[50] == background
  }

  expect detector.multiplier.to_fixed(3) == "7.710"
}
