// Estimates each cell's background as the mean of its training cells.
//
// Nothing here subtracts. A running sum or a summed-area table would add a cell in and take it out
// again, and a strong peak would then round away the weak noise in its own estimate. Instead, the
// window's columns are added up first, and then those sums are added along the row. So the work for
// a cell grows with the window's width plus its height, and not with its area.
part proofs/average

import ./layout { Axis, Layout, Spot, reading_at, train_alike }

pub inline fn estimates(layout: Layout, frame: [F64]) -> List<F64> {
  require frame.size == layout.cell_count()
  spec width = layout.columns.cells
  claim result.size == frame.size
  claim every cell, mean in result {
    identical(
      mean,
      training_sum(layout, frame, cell / width, cell % width)
        / F64(layout.training_count(cell / width, cell % width)),
    )
  }

  var means = List<F64>()
  for row in 0..layout.rows.cells {
    invariant means.size == row * width

    means.append(row_means(layout, frame, row))
  }

  means
}

inline fn row_means(layout: Layout, frame: [F64], row: Int) -> List<F64> {
  require frame.size == layout.cell_count(), 0 <= row < layout.rows.cells
  claim result.size == layout.columns.cells
  claim every column, mean in result {
    identical(
      mean,
      training_sum(layout, frame, row, column) / F64(layout.training_count(row, column)),
    )
  }

  whole = column_sums(layout, frame, row, skips_guard: false)
  ends = column_sums(layout, frame, row, skips_guard: true)

  // Columns that cross a cell's guard area add just their ends.
  axis = layout.columns
  offsets = axis.offsets()
  var sums = List.filled(axis.cells, 0.0)
  for offset in offsets.start..offsets.end {
    invariant every column, sum in sums {
      identical(sum, window_sum(layout, frame, row, column, offsets.start, offset))
    }

    values = if offset.abs() <= axis.guard { ends } else { whole }
    add_shifted(edit sums, values, offset)

    // The cells for which that was past an end get their value from across the seam.
    if axis.wraps {
      add_shifted(
        edit sums,
        values,
        if offset < 0 { offset + axis.cells } else { offset - axis.cells },
      )
    }
  }

  List.filled_by(sums.size, column => sums[column] / F64(layout.training_count(row, column)))
}

// Adds up each column, over the rows that are in this row's window.
inline fn column_sums(
  layout: Layout,
  frame: [F64],
  row: Int,
  skips_guard: Bool = false,
) -> List<F64> {
  require frame.size == layout.cell_count(), 0 <= row < layout.rows.cells
  claim result.size == layout.columns.cells
  claim every column, sum in result {
    identical(sum, column_total(layout, frame, row, column, skips_guard))
  }

  window = layout.rows.window(row)
  var sums = List.filled(layout.columns.cells, 0.0)
  for other in window.start..window.end {
    invariant every column, sum in sums {
      identical(sum, column_sum(layout, frame, row, column, skips_guard, window.start, other))
    }

    if not (skips_guard and layout.rows.guarded(row).has(other)) {
      add_shifted(edit sums, layout.row_of(frame, layout.rows.cell_at(other)), 0)
    }
  }

  sums
}

// Adds to each sum the value that's `offset` places along from it, if there is one.
simd fn add_shifted(edit sums: [F64], values: [F64], offset: Int) {
  require sums.size == values.size, -sums.size <= offset <= sums.size
  claim every at, sum in sums {
    identical(
      sum,
      if 0 <= at + offset < sums.size {
        (old sums)[at] + values[at + offset]
      } else {
        (old sums)[at]
      },
    )
  }

  for at in max(-offset, 0)..min(sums.size - offset, sums.size) { sums[at] += values[at + offset] }
}
