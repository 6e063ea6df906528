// Estimates each cell's background as the reading of a given rank among its training cells.
//
// Neighboring cells share most of their training cells, so one's estimate is nearly the next one's.
// The search starts there, and usually ends after a few passes, which have no branches. It compares
// keys, which are integers in the same order as the readings.
import ./layout { Layout }

// The position in ascending order, from 1, that has `quantile` of `count` readings at or below it.
pub fn rank_of(quantile: F64, count: Int) -> Int {
  require count >= 1

  // The product can round to just above a whole number, as 0.55 * 100 does.
  (quantile * F64(count) * (1.0 - 1e-15)).ceil().to_int_clamped(1, count)
}

// Every cell must have a training cell.
pub fn estimates(layout: Layout, frame: [F64], quantile: F64) -> List<F64> {
  require frame.size == layout.cell_count()

  keys = frame.map(reading => reading.ordered_bits())
  var levels = List<F64>(), training = List<u64>(), level: u64 = 0
  for cell in 0..frame.size {
    gather(layout, keys, cell, edit training)
    level = key_of_rank(training, rank_of(quantile, training.size), level)
    levels.push(F64.from_ordered_bits(level))
  }

  levels
}

// Replaces `training` with the keys of a cell's training cells.
fn gather(layout: Layout, keys: [u64], cell: Int, edit training: List<u64>) {
  row = cell / layout.columns.cells
  column = cell % layout.columns.cells
  rows = layout.rows.window(row)
  window = layout.columns.window(column)
  guarded = layout.columns.guarded(column)
  training.clear()
  for other in rows.start..rows.end {
    line = layout.row_of(keys, other)
    if layout.rows.guarded(row).has(other) {
      training.extend(line[window.start..guarded.start])
      training.extend(line[guarded.end..window.end])
    } else {
      training.extend(line[window.start..window.end])
    }
  }
}

// Returns the key that a sort would put at `rank`, by stepping from a guess through the keys.
simd fn key_of_rank(keys: [u64], rank: Int, guess: u64) -> u64 {
  require 1 <= rank <= keys.size

  var level = guess
  while count_below(keys, level) >= rank { level = next_below(keys, level) }
  while count_up_to(keys, level) < rank { level = next_above(keys, level) }
  level
}

inline fn count_below(keys: [u64], level: u64) -> Int {
  var count = 0
  for key in keys { count += Int(key < level) }
  count
}

inline fn count_up_to(keys: [u64], level: u64) -> Int {
  var count = 0
  for key in keys { count += Int(key <= level) }
  count
}

inline fn next_below(keys: [u64], level: u64) -> u64 {
  var next: u64 = 0
  for key in keys {
    next = max(next, if key < level { key } else { 0 })
  }

  next
}

inline fn next_above(keys: [u64], level: u64) -> u64 {
  var next = u64.max_value()
  for key in keys {
    next = min(next, if key > level { key } else { u64.max_value() })
  }

  next
}
