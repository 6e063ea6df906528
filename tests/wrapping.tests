// Axes that wrap around.
import cfar { Axis, Clutter, Detector, Method, Noise, Settings }
import random
import ../inner/samples { SmallAxis }
import ./frames { flat_with, found, noise }
import ./trials { alarms_by_cell }

fn wrapped(settings: Settings, rows: Bool, columns: Bool) -> Settings {
  Settings {
    ..settings,
    rows: Axis { ..settings.rows, wraps: rows },
    columns: Axis { ..settings.columns, wraps: columns },
  }
}

fn bearings(wraps: Bool = true) -> Settings {
  wrapped(Settings { ..Settings.line(360, 1e-3), clutter: none }, rows: false, columns: wraps)
}

fn grid(rows_wrap: Bool, columns_wrap: Bool) -> Settings {
  wrapped(Settings { ..Settings.grid(32, 64, 1e-3), clutter: none }, rows_wrap, columns_wrap)
}

// A new detector's report on a frame of ones, but for the given cells.
fn report_on(settings: Settings, peaks: [(Int, F64)]) -> cfar.Report {
  var detector = Detector.new(settings)
  detector.detect(flat_with(settings.rows.cells * settings.columns.cells, peaks))
}

fn all_show(thresholds: [F64], expected: Str) -> Bool {
  thresholds.all(threshold => threshold.to_fixed(3) == expected)
}

test "a line that wraps has no edge to adjust a threshold for" {
  expect all_show(report_on(bearings(), []).thresholds, "7.710")
  expect report_on(bearings(wraps: false), []).thresholds[0].to_fixed(3) == "8.639"
}

test "guard cells and training cells carry on across the seam" {
  estimates = report_on(bearings(), [(357, 33.0)]).neighborhoods
  expect estimates[0] == 2.0 and estimates[15] == 2.0
  expect estimates[359] == 1.0 and estimates[16] == 1.0
}

test "a source that lies across north is one detection" {
  peaks: List<(Int, F64)> = [(0, 50.0), (100, 50.0), (359, 50.0)]
  tied = report_on(bearings(), peaks)
  expect found(tied) == [[0, 359], [100]] and tied.detections[0].peak.cell == 0

  higher = report_on(bearings(), peaks + [(359, 60.0)])
  expect found(higher) == [[0, 359], [100]] and higher.detections[0].peak.cell == 359
  expect found(report_on(bearings(wraps: false), peaks)) == [[0], [100], [359]]
}

test "a grid's other axis keeps its edges, unless it wraps too" {
  thresholds = report_on(grid(rows_wrap: false, columns_wrap: true), []).thresholds
  expect all_show(thresholds[16 * 64..17 * 64], "7.076") and all_show(thresholds[..64], "7.231")
  expect all_show(report_on(grid(rows_wrap: true, columns_wrap: true), []).thresholds, "7.076")
}

test "cells that meet at a corner across a seam are one detection" {
  (rows_wrap, columns_wrap) = (each(false, true), each(false, true))
  settings = grid(rows_wrap, columns_wrap)
  (last, first) = (10 * 64 + 63, 11 * 64)
  at_side = report_on(settings, [(last, 100.0), (first, 100.0)])
  expect at_side.alarm_count() == 2
  expect at_side.detections.size == if columns_wrap { 1 } else { 2 }

  at_corners = report_on(settings, [(0, 100.0), (31 * 64 + 63, 100.0)])
  expect at_corners.alarm_count() == 2
  expect at_corners.detections.size == if rows_wrap and columns_wrap { 1 } else { 2 }
}

test "ranking takes its training cells from across the seam" {
  low = List.filled_by(16, at => (342 + at, 0.5))
  estimates = report_on(Settings { ..bearings(), method: :ranked(0.5) }, low).neighborhoods
  expect estimates[0] == 0.5 and estimates[1] == 1.0
}

test "a counter that wraps gives every cell the middle's threshold" {
  frame = List.filled(360, 100.0)
  var cut = Detector.new(Settings { ..bearings(wraps: false), noise: :counts })
  var round = Detector.new(Settings { ..bearings(), noise: :counts })
  in_middle = cut.detect(frame).thresholds[180]
  expect in_middle.to_fixed(1) == "133.4"
  expect round.detect(frame).thresholds == List.filled(360, in_middle)
}

// The rate in the last four bearings, where the background rises through north.
fn rate_before_north(settings: Settings) -> F64 {
  means = List.filled_by(360, cell => (10.0).pow(1.5 * (1.0 + F64(cell).to_radians().sin())))
  var detector = Detector.new(settings), rng = random.new(1), alarms = 0
  for _ in 0..4000 {
    powers = noise(edit rng, 360)
    report = detector.detect(List.filled_by(360, cell => means[cell] * powers[cell]))
    alarms += found(report).join([]).count(cell => cell >= 356)
  }

  F64(alarms) / (4.0 * 4000.0)
}

test "a background that slopes through north raises no extra alarms" {
  expect rate_before_north(bearings()) <= 0.0013
  expect rate_before_north(bearings(wraps: false)) > 0.01
}

fn is_accepted(settings: Settings) -> Bool {
  _ = Detector.new(settings) catch _ { return false }
  true
}

// The lower rate is refused where a cell has very few training cells.
test "settings that are accepted without wrapping are accepted with it" (
  rows: SmallAxis,
  columns: SmallAxis,
) {
  settings = Settings {
    rows: rows.axis(),
    columns: columns.axis(),
    false_alarm_rate: each(1e-3, 1e-160),
    method: each(Method.average, Method.ranked(0.5)),
  }

  if is_accepted(wrapped(settings, rows: false, columns: false)) { expect is_accepted(settings) }
}

test "a window may go around its axis many times" {
  axis = Axis { cells: each(3, 4), guard: 0, training: 1 << 56, wraps: true }
  method = each(Method.average, Method.ranked(1.0))
  report =
    report_on(Settings { rows: axis, columns: axis, false_alarm_rate: 1e-3, method }, [(5, 100.0)])
  expect found(report) == [[5]] and report.neighborhoods[5] == 1.0
}

test "textbook noise raises alarms at the chosen rate on a circle that's shorter than its window" {
  method = each(Method.average, Method.ranked(0.75))
  line = Settings { ..Settings.line(12, 0.02), method, clutter: none }
  circle = wrapped(line, rows: false, columns: true)
  var rng = random.new(1)
  alarms = alarms_by_cell(circle, 20_000, () => noise(edit rng, 12))

  // Each cell should have 400, with a standard deviation of 20.
  for count in alarms { expect 330 <= count <= 470 }
}

// Where each cell goes, when the frame is turned at random along each axis that wraps.
fn random_turn(edit rng: random.Rng, rows: Axis, columns: Axis) -> List<Size> {
  down = if rows.wraps { rng.below(rows.cells) } else { 0 }
  across = if columns.wraps { rng.below(columns.cells) } else { 0 }
  width = columns.cells
  List.filled_by(rows.cells * width, cell => {
    Size((cell / width + down) % rows.cells * width + (cell + across) % width)
  })
}

fn turned(values: [F64], places: [Size]) -> List<F64> {
  var moved = List.filled(values.size, 0.0)
  for cell, value in values { moved[places[cell]] = value }
  moved
}

test "it doesn't matter where the seam falls, with the memory on and frames confirmed" (
  rows: SmallAxis,
  columns: SmallAxis,
  seed: Int,
) {
  set_time_limit(120s)
  (kind, method) = each(
    (Noise.power(1.0), Method.average),
    (Noise.power(1.0), Method.ranked(0.75)),
    (Noise.power(2.5), Method.average),
    (Noise.power(2.5), Method.ranked(0.25)),
    (Noise.counts, Method.average),
  )

  settings = Settings {
    rows: rows.axis(),
    columns: columns.axis(),
    false_alarm_rate: 0.1,
    noise: kind,
    method,
    clutter: Clutter { persistence: 2, memory: 3 },
  }

  var detector = Detector.new(settings) catch :no_training_cells(_) { return }
  var other = copy detector, rng = random.new(seed)
  places = random_turn(edit rng, settings.rows, settings.columns)
  for _ in 0..8 {
    frame = noise(edit rng, places.size).map(power => power * power)
    report = detector.detect(frame)
    moved = other.detect(turned(frame, places))
    expect moved.thresholds == turned(report.thresholds, places)
    expect found(moved)
      == found(report).map(cells => cells.map(cell => places[cell]).sorted()).sorted()

    if rng.chance(0.5) {
      detector.confirm_empty(report)
      other.confirm_empty(moved)
    }
  }
}
