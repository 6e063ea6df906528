// Estimates each cell's background as the reading of a given rank among its training cells.
//
// Neighboring cells share most of their training cells, so one's estimate is nearly the next one's.
// The search starts there, and usually ends after a few passes, which have no branches. It compares
// keys, which are integers in the same order as the readings.
part proofs/rank

import ./layout { Layout, Spot, train_alike }

// The position in ascending order, from 1, that has `quantile` of `count` readings at or below it.
pub fn rank_of(quantile: F64, count: Int) -> Int {
  require count >= 1

  // The product can round to just above a whole number, as 0.55 * 100 does.
  (quantile * F64(count) * (1.0 - 1e-15)).ceil().to_int_clamped(1, count)
}

pub inline fn estimates(layout: Layout, frame: [F64], quantile: F64) -> List<F64> {
  require frame.size == layout.cell_count()
  proved require layout.trains_every_cell()

  ranked_keys(layout, frame, quantile).map(key => F64.from_ordered_bits(key))
}

pub inline fn ranked_keys(layout: Layout, frame: [F64], quantile: F64) -> List<u64> {
  require frame.size == layout.cell_count()
  proved require layout.trains_every_cell()
  spec width = layout.columns.cells
  claim result.size == frame.size
  claim every cell, key in result {
    around = training_keys(layout, frame, cell / width, cell % width)
    1 <= around.size <= 1 << 48 and has_rank(around, rank_of(quantile, around.size), key)
  }

  keys = unrolled_keys(layout, frame)
  var levels = List<u64>(), training = List<u64>()
  for cell in 0..frame.size {
    gather(
      layout,
      keys,
      cell / layout.columns.cells,
      cell % layout.columns.cells,
      edit training,
      proof_only(frame),
    )
    rank = rank_of(quantile, training.size)
    guess = close_guess(levels, layout.columns.cells, training, rank)
    levels.push(key_of_rank(training, rank, guess))
  }

  levels
}

// Returns each row's key at each position that a window can reach. Keys near a seam are repeated
// past the row's other end, so that a window which crosses it can still be copied in one piece.
inline fn unrolled_keys(layout: Layout, frame: [F64]) -> List<u64> {
  require frame.size == layout.cell_count()
  claim result.size == layout.rows.cells * layout.columns.reached().size()
  claim are_unrolled(layout, frame, result, layout.rows.cells)

  keys = frame.map(reading => reading.ordered_bits())
  if not layout.columns.wraps { return keys }

  reached = layout.columns.reached()
  var unrolled = List<u64>()
  for row in 0..layout.rows.cells {
    invariant unrolled.size == row * reached.size() and are_unrolled(layout, frame, unrolled, row)

    line = layout.row_of(keys, row)
    unrolled.extend(line[line.size + reached.start..])
    unrolled.extend(line)
    unrolled.extend(line[..reached.end - line.size])
  }

  unrolled
}

// Replaces `training` with the keys of a cell's training cells.
inline fn gather(
  layout: Layout,
  keys: [u64],
  row: Int,
  column: Int,
  edit training: List<u64>,
  frame: ProofOnly<List<F64>>,
) {
  require 0 <= row < layout.rows.cells, 0 <= column < layout.columns.cells
  require keys.size == layout.rows.cells * layout.columns.reached().size()
  proved require are_unrolled(layout, frame, keys, layout.rows.cells)
  claim training == training_keys(layout, frame, row, column)
  claim training.size == layout.training_area(row, column)

  rows = layout.rows.window(row)
  guarded_rows = layout.rows.guarded(row)
  window = layout.columns.window(column)
  guarded = layout.columns.guarded(column)
  reached = layout.columns.reached()
  (first, stride) = (reached.start, reached.size())
  training.clear()
  for other in rows.start..rows.end {
    // The window's rows above this one have been gathered.
    invariant training == keys_in_rows(layout, frame, row, column, rows.start, other)
    invariant training.size
      == (other - rows.start) * window.size()
        - (other.clamp(guarded_rows.start, guarded_rows.end) - guarded_rows.start) * guarded.size()

    line_at = layout.rows.cell_at(other) * stride
    line = keys[line_at..line_at + stride]
    prove has_row(layout, frame, keys, layout.rows.wound(other))
    prove line[window.start - first..window.end - first]
      == stretch(layout, frame, other, window.start, window.end)
    prove line[window.start - first..guarded.start - first]
      == stretch(layout, frame, other, window.start, guarded.start)
    prove line[guarded.end - first..window.end - first]
      == stretch(layout, frame, other, guarded.end, window.end)
    if guarded_rows.has(other) {
      training.extend(line[window.start - first..guarded.start - first])
      training.extend(line[guarded.end - first..window.end - first])
    } else {
      training.extend(line[window.start - first..window.end - first])
    }
  }
}

// Guesses the next cell's key from the `levels` before it. The search takes a pass for each key
// between the guess and the answer, so it mustn't start from a channel with another gain.
fn close_guess(levels: [u64], width: Size, training: [u64], rank: Int) -> u64 {
  require 1 <= rank <= training.size, width > 0

  cell = levels.size
  if cell == 0 { return training.sorted()[rank - 1] }
  if cell <= width { return levels[cell - 1] }

  // Go by the direction in which the estimates change least, as they do along a stripe.
  (left, above, corner) = (levels[cell - 1], levels[cell - width], levels[cell - width - 1])
  if (i128(left) - i128(corner)).abs() < (i128(above) - i128(corner)).abs() { above } else { left }
}

// Returns the key that a sort would put at `rank`, by stepping from a guess through the keys.
simd fn key_of_rank(keys: [u64], rank: Int, guess: u64) -> u64 {
  require 1 <= rank <= keys.size
  claim has_rank(keys, rank, result)

  var level = guess
  while count_below(keys, level) >= rank {
    decreases level

    level = next_below(keys, level)
  }

  while count_up_to(keys, level) < rank {
    invariant keys.count(key => key < level) < rank
    decreases u64.max_value() - level

    next = next_above(keys, level)
    level = next
  }

  level
}

inline fn count_below(keys: [u64], level: u64) -> Int {
  claim result == keys.count(key => key < level)
  claim level > 0 or result == 0  // So a search downward ends.

  var count = 0
  for key in keys {
    // Without this, `stet add` warns users that the search may not end.
    invariant level > 0 or count == 0

    count += Int(key < level)
  }

  count
}

inline fn count_up_to(keys: [u64], level: u64) -> Int {
  claim result == keys.count(key => key <= level)
  claim level < u64.max_value() or result == keys.size  // So a search upward ends.

  var count = 0
  for at, key in keys {
    invariant level < u64.max_value() or count == at  // This is for `stet add` too.

    count += Int(key <= level)
  }

  count
}

inline fn next_below(keys: [u64], level: u64) -> u64 {
  claim level == 0 or result < level

  var next: u64 = 0
  for key in keys {
    next = max(next, if key < level { key } else { 0 })
  }

  next
}

inline fn next_above(keys: [u64], level: u64) -> u64 {
  claim level == u64.max_value() or result > level
  claim every key in keys { key <= level or key >= result }

  var next = u64.max_value()
  for key in keys {
    next = min(next, if key > level { key } else { u64.max_value() })
  }

  next
}
