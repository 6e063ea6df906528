import cfar { Axis, Clutter, Detector, Method, Peak, Settings }
import random
import ./frames { flat_with, found, noise }
import ./trials { alarms_by_cell, grid_of_5_by_6 }

test "touching alarms on a line are one detection, with the highest as its peak" {
  var detector = Detector.new(Settings.line(100, 1e-3))
  report = detector.detect(flat_with(100, [(20, 30.0), (21, 50.0), (22, 50.0), (70, 12.0)]))
  expect found(report) == [[20, 21, 22], [70]]
  expect report.alarm_count() == 4
  expect report.detections[0].peak
    == Peak { cell: 21, row: 0, column: 21, reading: 50.0, threshold: detector.multiplier }
}

test "a peak on a grid has a row and a column" {
  var detector = Detector.new(Settings.grid(20, 30, 1e-3))
  report = detector.detect(flat_with(600, [(4 * 30 + 7, 20.0), (5 * 30 + 8, 25.0)]))
  expect found(report) == [[127, 158]]
  expect report.detections[0].peak is Peak { row: 5, column: 8, .. }
}

test "a peak is the highest reading, with its own threshold, even if another stands out more" {
  // Cell 39 trains cell 21 and not cell 20, so it doubles only 21's threshold.
  var detector = Detector.new(Settings { ..Settings.line(100, 1e-3), first_multiplier: 40.0 })
  report = detector.detect(flat_with(100, [(20, 89.0), (21, 90.0), (39, 33.0)]))
  expect found(report) == [[20, 21]] and report.thresholds[20] == 40.0
  expect report.detections[0].peak
    == Peak { cell: 21, row: 0, column: 21, reading: 90.0, threshold: 80.0 }
}

test "the same reading is a peak on a quiet background, and not on a loud one" {
  var frame = List.filled(100, 1.0) + List.filled(100, 5.0)
  frame[50] = 20.0
  frame[150] = 20.0
  var detector = Detector.new(Settings.line(200, 1e-3))
  expect found(detector.detect(frame)) == [[50]]
}

test "ranking finds a weak peak near a strong one, which averaging hides" {
  frame = flat_with(100, [(40, 1000.0), (50, 15.0)])
  var averaging = Detector.new(Settings.line(100, 1e-3))
  var ranking = Detector.new(Settings { ..averaging.settings, method: :ranked(0.75) })
  expect found(averaging.detect(frame)) == [[40]]
  expect found(ranking.detect(frame)) == [[40], [50]]
}

test "a wide source raises its own thresholds, until none of it is reported" {
  var narrower = Detector.new(Settings.line(100, 1e-3))
  var wider = copy narrower
  source = List.filled_by(9, at => (45 + at, 1e6))
  expect found(narrower.detect(flat_with(100, source))) == [[47, 48, 49, 50, 51]]
  expect found(wider.detect(flat_with(100, source + [(54, 1e6)]))).is_empty()
}

test "a reading has to be above its threshold, and not just at it" {
  var detector = Detector.new(Settings.line(100, 1e-3))
  at = detector.multiplier
  expect found(detector.detect(flat_with(100, [(30, at), (70, at.nextafter(99.0))]))) == [[70]]
}

test "a flat frame raises no alarm" {
  method = each(Method.average, Method.ranked(0.75))
  var detector = Detector.new(Settings { ..Settings.grid(15, 15, each(1e-9, 0.5, 0.999)), method })
  level = each(0.0, -0.0, 5e-324, 0.1, cfar.max_reading)
  expect detector.detect(List.filled(225, level)).detections.is_empty()
}

test "with power, a noise floor keeps a weak reading among zeros from being an alarm" {
  var frame = List.filled(100, 0.0)
  frame[20] = 1.0
  frame[70] = 9.0
  var bare = Detector.new(Settings.line(100, 1e-3))
  var floored = Detector.new(Settings { ..bare.settings, noise_floor: 1.0 })
  expect found(bare.detect(frame)) == [[20], [70]]
  expect found(floored.detect(frame)) == [[70]]
}

test "textbook noise raises alarms at the chosen rate, even at the edges" {
  columns = Axis { cells: 12, guard: 1, training: 3 }
  method = each(Method.average, Method.ranked(0.75))
  settings = Settings { ..Settings.line(12, 0.02), columns, method, clutter: none }
  var rng = random.new(1)
  alarms = alarms_by_cell(settings, 20_000, () => noise(edit rng, 12))

  // Each cell should have 400, with a standard deviation of 20.
  for count in alarms { expect 330 <= count <= 470 }
}

test "textbook noise raises alarms at the chosen rate all over a grid, even in its corners" {
  set_time_limit(120s)
  settings = Settings { ..grid_of_5_by_6(0.02), method: each(Method.average, Method.ranked(0.75)) }
  var rng = random.new(1)
  alarms = alarms_by_cell(settings, 20_000, () => noise(edit rng, 30))

  // Each cell should have 400, with a standard deviation of 20, and so 110 for all of them.
  for count in alarms { expect 330 <= count <= 470 }
  expect 11_600 <= alarms.sum() <= 12_400
}

test "ranking by the greatest reading gives the chosen rate in a grid's corner too" {
  settings = Settings { ..Settings.grid(13, 13, 1e-3), method: :ranked(1.0), clutter: none }
  var detector = Detector.new(settings)
  multiplier = detector.detect(flat_with(169, [])).thresholds[0]

  // This is the chance that textbook noise is that many times the greatest of 40 training cells.
  var rate = 1.0
  for n in 1..=40 { rate *= F64(n) / (F64(n) + multiplier) }
  expect rate.is_near(1e-3, 1e-9)
}

test "an edge isn't blinded where the middle needs almost no margin in textbook noise" {
  settings = Settings { ..Settings.grid(13, 13, 0.01), method: :ranked(1.0) }
  expect Detector.new(settings).multiplier == 1.000001

  var detector = Detector.new(Settings { ..settings, first_multiplier: 3.0 })
  expect detector.detect(flat_with(169, [])).thresholds.all(threshold => threshold == 3.0)
}

test "the default settings are those in README.md" {
  expect Settings.grid(20, 30, 1e-3) == Settings {
    rows: Axis { cells: 20, guard: 2, training: 4, wraps: false },
    columns: Axis { cells: 30, guard: 2, training: 4, wraps: false },
    false_alarm_rate: 1e-3,
    noise: :power(1.0),
    method: :average,
    clutter: Clutter { persistence: 8, memory: 32 },
    noise_floor: 0.0,
    first_multiplier: none,
  }

  expect Settings.line(30, 1e-3) == Settings {
    ..Settings.grid(20, 30, 1e-3),
    rows: Axis { cells: 1, guard: 0, training: 0 },
    columns: Axis { cells: 30, guard: 2, training: 16 },
  }
}

test "a bad frame is refused" {
  var detector = Detector.new(Settings.line(10, 1e-3))
  expect detector.detect(flat_with(each(0, 9, 11), [])) fails :wrong_size(10)

  bad = each(-1.0, F64.nan(), F64.infinity(), 1e291)
  expect detector.detect(flat_with(10, [(4, bad)])) fails :bad_reading(4)
  expect detector.detect(flat_with(10, [(0, bad), (9, bad)])) fails :bad_reading(0)
}

test "a frame's refusal says what's wrong, and its size comes first" {
  (cells, message) = each(
    (99, "the frame should have 100 readings"),
    (100, "the reading in cell 4 isn't a number from 0 to 1e+290"),
  )

  var detector = Detector.new(Settings.line(100, 1e-3))
  _ = detector.detect(flat_with(cells, [(4, -1.0)])) catch refusal {
    expect "{refusal}" == message
    return
  }

  panic("the frame was accepted")
}

test "bad settings are refused" {
  line = Settings.line(100, 1e-3)
  expect Detector.new(Settings.line(0, 1e-3)) fails :no_cells
  expect Detector.new(Settings.grid(0, 9, 1e-3)) fails :no_cells
  expect Detector.new(Settings.grid(1 << 40, 1 << 40, 1e-3)) fails :too_many_cells
  expect Detector.new(Settings.line(5, 1e-3)) fails :no_training_cells(2)
  expect Detector.new(Settings.line(6, 1e-60)) fails :rate_too_low
  expect Detector.new(Settings.line(6, 5e-324)) fails :rate_too_low
  expect Detector.new(Settings {
    ..Settings.line(6, 5e-324),
    method: :ranked(0.1),
  }) fails :rate_too_low

  for rate in [0.0, 1.0, -0.5, F64.nan()] {
    expect Detector.new(Settings.line(100, rate)) fails :rate_out_of_range
  }

  for quantile in [0.0, 1.5, F64.nan()] {
    expect Detector.new(Settings { ..line, method: :ranked(quantile) }) fails :bad_quantile
  }

  for noise_floor in [-1.0, F64.nan(), F64.infinity()] {
    expect Detector.new(Settings { ..line, noise_floor }) fails :bad_noise_floor
  }
}

test "settings with several faults are refused for one at a time, in a fixed order" {
  var settings = Settings {
    ..Settings.line(5, 0.0),
    method: :ranked(2.0),
    clutter: Clutter { memory: 0 },
    noise_floor: -1.0,
    noise: :power(0.5),
  }

  expect Detector.new(settings) fails :rate_out_of_range
  settings.false_alarm_rate = 1e-3
  expect Detector.new(settings) fails :bad_quantile
  settings.method = :ranked(0.5)
  expect Detector.new(settings) fails :bad_clutter
  settings.clutter = Clutter { memory: 32 }
  expect Detector.new(settings) fails :bad_noise_floor
  settings.noise_floor = 0.0
  expect Detector.new(settings) fails :bad_sweeps
  settings.noise = :power(1.0)
  expect Detector.new(settings) fails :no_training_cells(2)
}

test "a window may be far larger than the frame" {
  axis = Axis { cells: 3, guard: 0, training: 1 << 56 }
  var detector = Detector.new(Settings { rows: axis, columns: axis, false_alarm_rate: 1e-3 })
  expect found(detector.detect(flat_with(9, [(5, 100.0)]))) == [[5]]
}
