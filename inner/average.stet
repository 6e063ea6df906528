// Estimates each cell's background as the mean of its training cells.
//
// Nothing here subtracts. A running sum or a summed-area table would add a cell in and take it out
// again, and a strong peak would then round away the weak noise in its own estimate. Instead, the
// window's columns are added up first, and then those sums are added along the row. So the work for
// a cell grows with the window's width plus its height, and not with its area.
import ./layout { Axis, Layout }

pub fn estimates(layout: Layout, frame: [F64]) -> List<F64> {
  require frame.size == layout.cell_count()

  var means = List<F64>()
  for row in 0..layout.rows.cells { means.append(row_means(layout, frame, row)) }
  means
}

fn row_means(layout: Layout, frame: [F64], row: Int) -> List<F64> {
  whole = column_sums(layout, frame, row, skips_guard: false)
  ends = column_sums(layout, frame, row, skips_guard: true)
  sums = sums_along(layout.columns, whole, ends)
  List.filled_by(sums.size, column => sums[column] / F64(layout.training_count(row, column)))
}

// Adds up each column, over the rows that are in this row's window.
fn column_sums(layout: Layout, frame: [F64], row: Int, skips_guard: Bool = false) -> List<F64> {
  window = layout.rows.window(row)
  var sums = List.filled(layout.columns.cells, 0.0)
  for other in window.start..window.end {
    if not (skips_guard and layout.rows.guarded(row).has(other)) {
      add_shifted(edit sums, layout.row_of(frame, other), 0)
    }
  }

  sums
}

// Adds up the columns in each cell's window: just the ends of those that cross its guard area, and
// the whole of the others.
fn sums_along(axis: Axis, whole: [F64], ends: [F64]) -> List<F64> {
  reach = min(axis.guard + axis.training, axis.cells)
  var sums = List.filled(axis.cells, 0.0)
  for offset in -reach..reach + 1 {
    add_shifted(edit sums, if offset.abs() <= axis.guard { ends } else { whole }, offset)
  }

  sums
}

// Adds to each sum the value that's `offset` places along from it, if there is one.
simd fn add_shifted(edit sums: [F64], values: [F64], offset: Int) {
  require sums.size == values.size, -sums.size <= offset <= sums.size

  for at in max(-offset, 0)..min(sums.size - offset, sums.size) { sums[at] += values[at + offset] }
}
