// Checks detectors of generated shapes against a plain version of how README.md sets a threshold.
import cfar { Detector, Method, Settings }
import ../inner/samples { Percent, SmallAxis, small_layout, training_readings, whole_readings }

// The quantiles in these tests are whole percents.
fn plain_rank(quantile: F64, count: Int) -> Int {
  ((100.0 * quantile).round().to_int_clamped(1, 100) * count).ceil_div(100)
}

fn plain_estimate(method: Method, training: [F64]) -> F64 {
  match method {
    :average => training.sum() / F64(training.size)
    :ranked(quantile) => training.sorted()[plain_rank(quantile, training.size) - 1]
  }
}

// The chance of an alarm in textbook noise, for a cell with `count` training cells.
fn plain_rate(method: Method, count: Int, multiplier: F64) -> F64 {
  :ranked(quantile) = method else return (1.0 + multiplier / F64(count)).pow(-F64(count))
  var rate = 1.0
  for i in 0..plain_rank(quantile, count) { rate *= F64(count - i) / (F64(count - i) + multiplier) }
  rate
}

test "every cell's threshold gives the chosen rate, and its margin follows the multiplier's" (
  rows: SmallAxis,
  columns: SmallAxis,
  seed: Int,
) {
  method = each(Method.average, Method.ranked(0.75))
  rate = each(1e-9, 0.05)
  settings = Settings { rows: rows.axis(), columns: columns.axis(), false_alarm_rate: rate, method }
  layout = small_layout(rows, columns)
  frame = whole_readings(rows.cells * columns.cells, seed).map(reading => reading + 1.0)
  trainings = List.filled_by(frame.size, cell => training_readings(layout, frame, cell))
  if trainings.find_where(training => training.is_empty()) is some(cell) {
    expect Detector.new(settings) fails :no_training_cells(untrained) and untrained == cell
    return
  }

  var detector = Detector.new(settings)
  var stricter =
    Detector.new(Settings { ..settings, first_multiplier: 3.0 * detector.multiplier - 2.0 })
  report = detector.detect(frame)
  tripled = stricter.detect(frame).thresholds
  for cell, training in trainings {
    estimate = plain_estimate(method, training)
    expect report.neighborhoods[cell] == estimate

    multiplier = report.thresholds[cell] / estimate
    expect (plain_rate(method, training.size, multiplier) / rate).is_near(1.0, 1e-8)
    expect ((tripled[cell] / estimate - 1.0) / (multiplier - 1.0)).is_near(3.0, 1e-8)
  }

  // The detector's own multiplier is that of the cells with the most training cells.
  most = trainings.map(training => training.size).max() else panic("a frame has cells")
  expect (plain_rate(method, most, detector.multiplier) / rate).is_near(1.0, 1e-8)
}

// A rate that's too high for the least multiplier is undershot.
test "every cell gets the chosen rate, with any quantile and any rate" (
  rows: SmallAxis,
  columns: SmallAxis,
  percent: Percent,
) {
  method = each(Method.average, Method.ranked(F64(percent) / 100.0), Method.ranked(1.0))
  rate = each(1e-6, 1e-3, 0.01, 0.1, 0.3, 0.9)
  settings = Settings { rows: rows.axis(), columns: columns.axis(), false_alarm_rate: rate, method }
  frame = List.filled(rows.cells * columns.cells, 1.0)
  layout = small_layout(rows, columns)
  counts = List.filled_by(frame.size, cell => training_readings(layout, frame, cell).size)
  if counts.has(0) { return }

  var detector = Detector.new(settings)
  for cell, multiplier in detector.detect(frame).thresholds {
    reachable = min(rate, plain_rate(method, counts[cell], 1.000001))
    expect (plain_rate(method, counts[cell], multiplier) / reachable).is_near(1.0, 1e-8)
  }
}
