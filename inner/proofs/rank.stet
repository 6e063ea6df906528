// What a cell's ranked estimate is, and the proof that only its training cells have a part in it.
part of rank

// A sort of `keys` would put `key` at `rank`, counting from 1.
pub spec fn has_rank(keys: [u64], rank: Int, key: u64) -> Bool {
  keys.count(other => other < key) < rank <= keys.count(other => other <= key)
}

pub spec fn training_keys(layout: Layout, frame: [F64], row: Int, column: Int) -> [u64] {
  keys_in_rows(
    layout,
    frame,
    row,
    column,
    layout.rows.window_start(row),
    layout.rows.window_end(row),
  )
}

spec fn keys_in_rows(
  layout: Layout,
  frame: [F64],
  row: Int,
  column: Int,
  from: Int,
  to: Int,
) -> [u64] {
  decreases to - from

  if to <= from { return [] }
  keys_in_rows(layout, frame, row, column, from, to - 1)
    + keys_in_row(layout, frame, row, column, to - 1)
}

spec fn keys_in_row(layout: Layout, frame: [F64], row: Int, column: Int, other: Int) -> [u64] {
  axis = layout.columns
  (start, end) = (axis.window_start(column), axis.window_end(column))
  if (other - row).abs() > layout.rows.guard { return stretch(layout, frame, other, start, end) }
  stretch(layout, frame, other, start, axis.start_near(column, axis.guard))
    + stretch(layout, frame, other, axis.end_near(column, axis.guard), end)
}

spec fn stretch(layout: Layout, frame: [F64], row: Int, from: Int, to: Int) -> [u64] {
  range_list(from, to).map(column => layout.reading(frame, row, column).ordered_bits())
}

// `keys` starts with this many rows, each with a key for every position that a window can reach.
spec fn are_unrolled(layout: Layout, frame: [F64], keys: [u64], rows: Int) -> Bool {
  every row in 0..rows { has_row(layout, frame, keys, row) }
}

spec fn has_row(layout: Layout, frame: [F64], keys: [u64], row: Int) -> Bool {
  (start, end) =
    (layout.columns.window_start(0), layout.columns.window_end(layout.columns.cells - 1))
  at = row * (end - start)
  0 <= at <= at + end - start <= keys.size
    and keys[at..at + end - start] == stretch(layout, frame, row, start, end)
}

pub proof fn same_keys(layout: Layout, a: Spot, b: Spot) {
  require train_alike(layout, a, b)
  claim training_keys(layout, a.frame, a.row, a.column)
    == training_keys(layout, b.frame, b.row, b.column)

  same_rows(layout, a, b, layout.rows.window_end(a.row))
}

proof fn same_rows(layout: Layout, a: Spot, b: Spot, to: Int) {
  require train_alike(layout, a, b), to <= layout.rows.window_end(a.row)
  decreases to - layout.rows.window_start(a.row)

  spec from = layout.rows.window_start(a.row)
  spec down = b.row - a.row
  claim keys_in_rows(layout, a.frame, a.row, a.column, from, to)
    == keys_in_rows(layout, b.frame, b.row, b.column, from + down, to + down)

  if to > from {
    same_rows(layout, a, b, to - 1)
    same_row(layout, a, b, to - 1)
  }
}

proof fn same_row(layout: Layout, a: Spot, b: Spot, other: Int) {
  require train_alike(layout, a, b)
  require layout.rows.window_start(a.row) <= other < layout.rows.window_end(a.row)
  claim keys_in_row(layout, a.frame, a.row, a.column, other)
    == keys_in_row(layout, b.frame, b.row, b.column, other - a.row + b.row)
}

pub proof fn one_key_has_rank(keys: [u64], rank: Int, a: u64, b: u64) {
  about has_rank(keys, rank, a), has_rank(keys, rank, b)
  claim if has_rank(keys, rank, a) and has_rank(keys, rank, b) { a == b }
}
