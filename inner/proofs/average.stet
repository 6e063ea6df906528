// A cell's sum, in the order that the code adds it up, since that decides the rounding, and the
// proof that only the cell's training cells have a part in it.
part of average

pub spec fn training_sum(layout: Layout, frame: [F64], row: Int, column: Int) -> F64 {
  window_sum(layout, frame, row, column, first_offset(layout.columns), end_offset(layout.columns))
}

spec fn first_offset(axis: Axis) -> Int {
  -min(axis.guard + axis.training, if axis.wraps { (axis.cells - 1) / 2 } else { axis.cells })
}

spec fn end_offset(axis: Axis) -> Int {
  min(axis.guard + axis.training, if axis.wraps { axis.cells / 2 } else { axis.cells }) + 1
}

spec fn window_sum(layout: Layout, frame: [F64], row: Int, column: Int, from: Int, to: Int) -> F64 {
  decreases to - from

  if to <= from { return 0.0 }
  offset = to - 1
  before = window_sum(layout, frame, row, column, from, offset)
  other = layout.columns.wound(column + offset)
  if not (0 <= other < layout.columns.cells) { return before }
  before + column_total(layout, frame, row, other, offset.abs() <= layout.columns.guard)
}

spec fn column_total(
  layout: Layout,
  frame: [F64],
  row: Int,
  column: Int,
  skips_guard: Bool,
) -> F64 {
  column_sum(
    layout,
    frame,
    row,
    column,
    skips_guard,
    layout.rows.window_start(row),
    layout.rows.window_end(row),
  )
}

spec fn column_sum(
  layout: Layout,
  frame: [F64],
  row: Int,
  column: Int,
  skips_guard: Bool,
  from: Int,
  to: Int,
) -> F64 {
  decreases to - from

  if to <= from { return 0.0 }
  other = to - 1
  before = column_sum(layout, frame, row, column, skips_guard, from, other)
  if skips_guard and (other - row).abs() <= layout.rows.guard { return before }
  before + reading_at(layout.columns.cells, frame, layout.rows.wound(other), column)
}

pub proof fn same_sum(layout: Layout, a: Spot, b: Spot) {
  require train_alike(layout, a, b)
  claim identical(
    training_sum(layout, a.frame, a.row, a.column),
    training_sum(layout, b.frame, b.row, b.column),
  )

  same_window_sum(layout, a, b, end_offset(layout.columns))
}

proof fn same_window_sum(layout: Layout, a: Spot, b: Spot, to: Int) {
  require train_alike(layout, a, b), to <= end_offset(layout.columns)

  spec from = first_offset(layout.columns)

  decreases to - first_offset(layout.columns)

  claim identical(
    window_sum(layout, a.frame, a.row, a.column, from, to),
    window_sum(layout, b.frame, b.row, b.column, from, to),
  )

  if to > from {
    offset = to - 1
    same_window_sum(layout, a, b, offset)
    if layout.columns.wraps or 0 <= a.column + offset < layout.columns.cells {
      same_column_sum(layout, a, b, offset, layout.rows.window_end(a.row))
    }
  }
}

proof fn same_column_sum(layout: Layout, a: Spot, b: Spot, offset: Int, to: Int) {
  require train_alike(layout, a, b), to <= layout.rows.window_end(a.row)
  require layout.columns.window_start(a.column)
    <= a.column + offset
    < layout.columns.window_end(a.column)
  decreases to - layout.rows.window_start(a.row)

  spec skips_guard = offset.abs() <= layout.columns.guard
  spec from = layout.rows.window_start(a.row)
  spec down = b.row - a.row
  claim identical(
    column_sum(
      layout,
      a.frame,
      a.row,
      layout.columns.wound(a.column + offset),
      skips_guard,
      from,
      to,
    ),
    column_sum(
      layout,
      b.frame,
      b.row,
      layout.columns.wound(b.column + offset),
      skips_guard,
      from + down,
      to + down,
    ),
  )

  if to > from { same_column_sum(layout, a, b, offset, to - 1) }
}
