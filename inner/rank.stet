// Estimates each cell's background as the reading of a given rank among its training cells.
//
// Neighboring cells share most of their training cells, so one's estimate is nearly the next one's.
// The search starts there, and usually ends after a few passes, which have no branches. It compares
// keys, which are integers in the same order as the readings.
part proofs/rank

import ./layout { Axis, Layout, differ_only_near, reading_at }

// The position in ascending order, from 1, that has `quantile` of `count` readings at or below it.
pub fn rank_of(quantile: F64, count: Int) -> Int {
  require count >= 1

  // The product can round to just above a whole number, as 0.55 * 100 does.
  (quantile * F64(count) * (1.0 - 1e-15)).ceil().to_int_clamped(1, count)
}

pub fn estimates(layout: Layout, frame: [F64], quantile: F64) -> List<F64> {
  require frame.size == layout.cell_count()
  proved require layout.trains_every_cell()

  ranked_keys(layout, frame, quantile).map(key => F64.from_ordered_bits(key))
}

pub fn ranked_keys(layout: Layout, frame: [F64], quantile: F64) -> List<u64> {
  require frame.size == layout.cell_count()
  proved require layout.trains_every_cell()
  spec width = layout.columns.cells
  claim result.size == frame.size
  claim every cell, key in result {
    around = training_keys(layout, frame, cell / width, cell % width)
    1 <= around.size <= 1 << 48 and has_rank(around, rank_of(quantile, around.size), key)
  }

  keys = frame.map(reading => reading.ordered_bits())
  var levels = List<u64>(), training = List<u64>(), level: u64 = 0
  for cell in 0..frame.size {
    gather(
      layout,
      keys,
      cell / layout.columns.cells,
      cell % layout.columns.cells,
      edit training,
      proof_only(frame),
    )
    level = key_of_rank(training, rank_of(quantile, training.size), level)
    levels.push(level)
  }

  levels
}

// Replaces `training` with the keys of a cell's training cells.
fn gather(
  layout: Layout,
  keys: [u64],
  row: Int,
  column: Int,
  edit training: List<u64>,
  frame: ProofOnly<List<F64>>,
) {
  require 0 <= row < layout.rows.cells, 0 <= column < layout.columns.cells
  require keys.size == layout.cell_count()
  proved require keys == frame.map(reading => reading.ordered_bits())
  claim training == training_keys(layout, frame, row, column)
  claim training.size == layout.training_area(row, column)

  rows = layout.rows.window(row)
  guarded_rows = layout.rows.guarded(row)
  window = layout.columns.window(column)
  guarded = layout.columns.guarded(column)
  training.clear()
  for other in rows.start..rows.end {
    invariant training == keys_in_rows(layout, frame, row, column, rows.start, other)
    invariant training.size
      == (other - rows.start) * window.size()
        - (other.clamp(guarded_rows.start, guarded_rows.end) - guarded_rows.start) * guarded.size()

    line = layout.row_of(keys, layout.rows.cell_at(other))
    if guarded_rows.has(other) {
      add_stretch(edit training, line, window.start, guarded.start)
      add_stretch(edit training, line, guarded.end, window.end)
    } else {
      add_stretch(edit training, line, window.start, window.end)
    }
  }
}

// Adds a row's keys from the position `from` up to `to`, which may cross the seam.
inline fn add_stretch(edit training: List<u64>, line: [u64], from: Int, to: Int) {
  require -line.size <= from <= to <= 2 * line.size

  size = line.size
  if from < 0 { training.extend(line[from + size..min(to, 0) + size]) }
  training.extend(line[from.clamp(0, size)..to.clamp(0, size)])
  if to > size { training.extend(line[max(from, size) - size..to - size]) }
}

// Returns the key that a sort would put at `rank`, by stepping from a guess through the keys.
simd fn key_of_rank(keys: [u64], rank: Int, guess: u64) -> u64 {
  require 1 <= rank <= keys.size
  claim has_rank(keys, rank, result)

  var level = guess
  while count_below(keys, level) >= rank {
    decreases level

    level = next_below(keys, level)
  }

  while count_up_to(keys, level) < rank {
    invariant keys.count(key => key < level) < rank
    decreases u64.max_value() - level

    next = next_above(keys, level)
    level = next
  }

  level
}

inline fn count_below(keys: [u64], level: u64) -> Int {
  claim result == keys.count(key => key < level)
  claim level > 0 or result == 0  // So a search downward ends.

  var count = 0
  for key in keys {
    // Without this, `stet add` warns users that the search may not end.
    invariant level > 0 or count == 0

    count += Int(key < level)
  }

  count
}

inline fn count_up_to(keys: [u64], level: u64) -> Int {
  claim result == keys.count(key => key <= level)
  claim level < u64.max_value() or result == keys.size  // So a search upward ends.

  var count = 0
  for at, key in keys {
    invariant level < u64.max_value() or count == at  // This is for `stet add` too.

    count += Int(key <= level)
  }

  count
}

inline fn next_below(keys: [u64], level: u64) -> u64 {
  claim level == 0 or result < level

  var next: u64 = 0
  for key in keys {
    next = max(next, if key < level { key } else { 0 })
  }

  next
}

inline fn next_above(keys: [u64], level: u64) -> u64 {
  claim level == u64.max_value() or result > level
  claim every key in keys { key <= level or key >= result }

  var next = u64.max_value()
  for key in keys {
    next = min(next, if key > level { key } else { u64.max_value() })
  }

  next
}
