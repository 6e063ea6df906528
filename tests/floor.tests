// The noise floor stands for a mean reading, whatever the quantile.
import cfar { Clutter, Detector, Method, Settings }
import random
import ./frames { noise }

test "a floor of 1 gives a low quantile the threshold that it gives an average" {
  (method, expected) = each(
    (Method.ranked(0.05), "7.710"),
    (Method.ranked(0.25), "7.710"),
    (Method.ranked(0.5), "7.710"),
    (Method.ranked(0.75), "6.086"),
    (Method.average, "7.710"),
  )

  clutter: Clutter? = if each(true, false) { Clutter {} } else { none }
  var detector =
    Detector.new(Settings { ..Settings.line(200, 1e-3), method, clutter, noise_floor: 1.0 })
  expect detector.detect(List.filled(200, 0.0)).thresholds[100].to_fixed(3) == expected
}

test "a floor at the noise's mean costs a low quantile no plain peaks" {
  settings = Settings {
    ..Settings.line(200, 1e-3),
    method: :ranked(each(0.25, 0.5)),
    clutter: none,
  }

  var bare = Detector.new(settings)
  var floored = Detector.new(Settings { ..settings, noise_floor: 1.0 })
  var rng = random.new(1)
  for _ in 0..1000 {
    var frame = noise(edit rng, 200)
    frame[100] += 12.0
    expect (frame[100] > floored.detect(frame).thresholds[100])
      == (frame[100] > bare.detect(frame).thresholds[100])
  }
}
