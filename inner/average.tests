import ./layout { Axis }
import ./samples { SmallAxis, small_layout, training_readings, whole_readings }

fn line(cells: Size) -> Layout {
  Layout {
    rows: Axis { cells: 1, guard: 0, training: 0 },
    columns: Axis { cells, guard: 1, training: 2 },
  }
}

test "a line's estimates skip the guard cells, and stop at the edges" {
  means = estimates(line(7), [1.0, 2.0, 4.0, 8.0, 16.0, 32.0, 64.0])
  expect means == [6.0, 12.0, 49.0 / 3.0, 24.75, 70.0 / 3.0, 6.0, 12.0]
}

test "on a line that wraps, they carry on across the seam, and take each cell once" {
  ring = Layout { ..line(6), columns: Axis { ..line(6).columns, wraps: true } }
  means = estimates(ring, [3.0, 6.0, 12.0, 24.0, 48.0, 96.0])
  expect means == [28.0, 56.0, 49.0, 35.0, 7.0, 14.0]
}

test "a huge peak doesn't round away the noise in its own estimate" {
  expect estimates(line(7), [1.0, 1.0, 1e200, 1e280, 1e200, 1.0, 1.0])[3] == 1.0
}

test "each estimate is the mean of the training cells" (
  rows: SmallAxis,
  columns: SmallAxis,
  seed: Int,
) {
  layout = small_layout(rows, columns)
  frame = whole_readings(layout.cell_count(), seed)
  for cell, mean in estimates(layout, frame) {
    training = training_readings(layout, frame, cell)
    expect layout.training_count(cell / columns.cells, cell % columns.cells) == training.size
    if not training.is_empty() { expect mean == training.sum() / F64(training.size) }
  }
}
