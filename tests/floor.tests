// The noise floor stands for a mean reading, whatever the quantile.
import cfar { Clutter, Detector, Method, Settings }
import random
import ../inner/samples { Percent, SmallAxis }
import ./frames { noise }

test "a floor of 1 gives a low quantile the threshold that it gives an average" {
  (method, expected) = each(
    (Method.ranked(0.05), "7.710"),
    (Method.ranked(0.25), "7.710"),
    (Method.ranked(0.5), "7.710"),
    (Method.ranked(0.75), "6.086"),
    (Method.average, "7.710"),
  )

  clutter: Clutter? = if each(true, false) { Clutter {} } else { none }
  var detector =
    Detector.new(Settings { ..Settings.line(200, 1e-3), method, clutter, noise_floor: 1.0 })
  expect detector.detect(List.filled(200, 0.0)).thresholds[100].to_fixed(3) == expected
}

test "a floor at the noise's mean costs a low quantile no plain peaks" {
  settings = Settings {
    ..Settings.line(200, 1e-3),
    method: :ranked(each(0.25, 0.5)),
    clutter: none,
  }

  var bare = Detector.new(settings)
  var floored = Detector.new(Settings { ..settings, noise_floor: 1.0 })
  var rng = random.new(1)
  for _ in 0..1000 {
    var frame = noise(edit rng, 200)
    frame[100] += 12.0
    expect (frame[100] > floored.detect(frame).thresholds[100])
      == (frame[100] > bare.detect(frame).thresholds[100])
  }
}

data RankedGrid { rows: SmallAxis, columns: SmallAxis, percent: Percent, has_many_sweeps: Bool }

fn RankedGrid.settings(self, rate: F64) -> Settings {
  Settings {
    rows: @rows.axis(),
    columns: @columns.axis(),
    false_alarm_rate: rate,
    noise: :power(if @has_many_sweeps { 16.0 } else { 1.0 }),
    method: :ranked(F64(@percent) / 100.0),
    clutter: Clutter { persistence: 1, memory: 1 },
  }
}

// A new detector's thresholds on a frame of zeros, after two frames of `before` in every cell.
fn thresholds_after(settings: Settings, before: F64) -> List<F64> {
  var detector = Detector.new(settings)
  cells = settings.rows.cells * settings.columns.cells
  for _ in 0..2 { _ = detector.detect(List.filled(cells, before)) }
  detector.detect(List.filled(cells, 0.0)).thresholds
}

test "a floor gives every cell the threshold that steady clutter of that level would" (
  drawn: RankedGrid,
) {
  set_time_limit(120s)
  plain = drawn.settings(each(1e-6, 0.1))
  textbook = (Detector.new(plain) catch :no_training_cells(_) { return }).multiplier
  settings = Settings { ..plain, first_multiplier: each(1.05, textbook, 3.0 * textbook) }
  with_clutter = thresholds_after(settings, 3.0)
  floored = Settings { ..settings, noise_floor: 3.0 }
  expect thresholds_after(floored, 0.0) == with_clutter
  expect thresholds_after(Settings { ..floored, clutter: none }, 0.0) == with_clutter
}

// The least floats round badly once they're scaled down.
test "a reading at the floor is never an alarm" (drawn: RankedGrid) {
  set_time_limit(120s)
  noise_floor = each(5e-324, 0.1)
  var detector = Detector.new(Settings {
    ..drawn.settings(each(1e-6, 0.9)),
    noise_floor,
    first_multiplier: each(1.000001, 2.0),
  }) catch :no_training_cells(_) {
    return
  }

  report = detector.detect(List.filled(drawn.rows.cells * drawn.columns.cells, 0.0))
  expect report.thresholds.all(threshold => threshold >= noise_floor)
}
