// What a cell's ranked estimate is, and the proof that its guard area has no part in it.
part of rank

// A sort of `keys` would put `key` at `rank`, counting from 1.
pub spec fn has_rank(keys: [u64], rank: Int, key: u64) -> Bool {
  keys.count(other => other < key) < rank <= keys.count(other => other <= key)
}

pub spec fn training_keys(layout: Layout, frame: [F64], row: Int, column: Int) -> [u64] {
  reach = layout.rows.guard + layout.rows.training
  keys_in_rows(
    layout,
    frame,
    row,
    column,
    max(row - reach, 0),
    min(row + reach + 1, layout.rows.cells),
  )
}

spec fn keys_in_rows(
  layout: Layout,
  frame: [F64],
  row: Int,
  column: Int,
  from: Int,
  to: Int,
) -> [u64] {
  decreases to - from

  if to <= from { return [] }
  keys_in_rows(layout, frame, row, column, from, to - 1)
    + keys_in_row(layout, frame, row, column, to - 1)
}

spec fn keys_in_row(layout: Layout, frame: [F64], row: Int, column: Int, other: Int) -> [u64] {
  Axis { cells, guard, training, .. } = layout.columns
  start = max(column - guard - training, 0)
  end = min(column + guard + training + 1, cells)
  if (other - row).abs() > layout.rows.guard { return stretch(cells, frame, other, start, end) }
  stretch(cells, frame, other, start, max(column - guard, 0))
    + stretch(cells, frame, other, min(column + guard + 1, cells), end)
}

spec fn stretch(width: Int, frame: [F64], row: Int, from: Int, to: Int) -> [u64] {
  range_list(from, to).map(column => reading_at(width, frame, row, column).ordered_bits())
}

pub proof fn keys_ignore_guard(layout: Layout, a: [F64], b: [F64], row: Int, column: Int) {
  require 0 <= column < layout.columns.cells, differ_only_near(layout, a, b, row, column)
  claim training_keys(layout, a, row, column) == training_keys(layout, b, row, column)

  reach = layout.rows.guard + layout.rows.training
  same_keys(layout, a, b, row, column, max(row - reach, 0), min(row + reach + 1, layout.rows.cells))
}

proof fn same_keys(layout: Layout, a: [F64], b: [F64], row: Int, column: Int, from: Int, to: Int) {
  require 0 <= column < layout.columns.cells, differ_only_near(layout, a, b, row, column)
  require 0 <= from, to <= layout.rows.cells
  decreases to - from
  claim keys_in_rows(layout, a, row, column, from, to)
    == keys_in_rows(layout, b, row, column, from, to)

  if to > from { same_keys(layout, a, b, row, column, from, to - 1) }
}

pub proof fn one_key_has_rank(keys: [u64], rank: Int, a: u64, b: u64) {
  about has_rank(keys, rank, a), has_rank(keys, rank, b)
  claim if has_rank(keys, rank, a) and has_rank(keys, rank, b) { a == b }
}
