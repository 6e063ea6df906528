// A cell's sum, in the order that the code adds it up, since that decides the rounding, and the
// proof that the cell's guard area has no part in it.
part of average

// rounding.

pub spec fn training_sum(layout: Layout, frame: [F64], row: Int, column: Int) -> F64 {
  reach = min(layout.columns.guard + layout.columns.training, layout.columns.cells)
  window_sum(layout, frame, row, column, -reach, reach + 1)
}

spec fn window_sum(layout: Layout, frame: [F64], row: Int, column: Int, from: Int, to: Int) -> F64 {
  decreases to - from

  if to <= from { return 0.0 }
  offset = to - 1
  before = window_sum(layout, frame, row, column, from, offset)
  if not (0 <= column + offset < layout.columns.cells) { return before }
  before + column_total(layout, frame, row, column + offset, offset.abs() <= layout.columns.guard)
}

spec fn column_total(
  layout: Layout,
  frame: [F64],
  row: Int,
  column: Int,
  skips_guard: Bool,
) -> F64 {
  reach = layout.rows.guard + layout.rows.training
  column_sum(
    layout,
    frame,
    row,
    column,
    skips_guard,
    max(row - reach, 0),
    min(row + reach + 1, layout.rows.cells),
  )
}

spec fn column_sum(
  layout: Layout,
  frame: [F64],
  row: Int,
  column: Int,
  skips_guard: Bool,
  from: Int,
  to: Int,
) -> F64 {
  decreases to - from

  if to <= from { return 0.0 }
  other = to - 1
  before = column_sum(layout, frame, row, column, skips_guard, from, other)
  if skips_guard and (other - row).abs() <= layout.rows.guard { return before }
  before + reading_at(layout.columns.cells, frame, other, column)
}

pub proof fn sum_ignores_guard(layout: Layout, a: [F64], b: [F64], row: Int, column: Int) {
  require 0 <= row < layout.rows.cells, 0 <= column < layout.columns.cells
  require differ_only_near(layout, a, b, row, column)
  claim identical(training_sum(layout, a, row, column), training_sum(layout, b, row, column))

  reach = min(layout.columns.guard + layout.columns.training, layout.columns.cells)
  same_window_sum(layout, a, b, row, column, -reach, reach + 1)
}

proof fn same_window_sum(
  layout: Layout,
  a: [F64],
  b: [F64],
  row: Int,
  column: Int,
  from: Int,
  to: Int,
) {
  require differ_only_near(layout, a, b, row, column)
  decreases to - from
  claim identical(
    window_sum(layout, a, row, column, from, to),
    window_sum(layout, b, row, column, from, to),
  )

  if to > from {
    offset = to - 1
    same_window_sum(layout, a, b, row, column, from, offset)
    if 0 <= column + offset < layout.columns.cells {
      reach = layout.rows.guard + layout.rows.training
      same_column_sum(
        layout,
        a,
        b,
        row,
        column,
        offset,
        max(row - reach, 0),
        min(row + reach + 1, layout.rows.cells),
      )
    }
  }
}

proof fn same_column_sum(
  layout: Layout,
  a: [F64],
  b: [F64],
  row: Int,
  column: Int,
  offset: Int,
  from: Int,
  to: Int,
) {
  require differ_only_near(layout, a, b, row, column)
  require 0 <= column + offset < layout.columns.cells, 0 <= from, to <= layout.rows.cells
  decreases to - from

  spec skips_guard = offset.abs() <= layout.columns.guard
  claim identical(
    column_sum(layout, a, row, column + offset, skips_guard, from, to),
    column_sum(layout, b, row, column + offset, skips_guard, from, to),
  )

  if to > from {
    same_column_sum(layout, a, b, row, column, offset, from, to - 1)
  }
}
