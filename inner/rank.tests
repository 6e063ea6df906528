import ./samples { Percent, SmallAxis, small_layout, training_readings, whole_readings }

expect rank_of(0.75, 32) == 24 and rank_of(0.5, 5) == 3 and rank_of(0.55, 100) == 55
expect rank_of(1e-300, 32) == 1 and rank_of(1.0, 32) == 32

test "the search finds each rank from any guess" (keys: List<u64>, guess: u64) {
  for at, key in keys.sorted() { expect key_of_rank(keys, at + 1, guess) == key }
}

test "each estimate is what sorting the training cells gives" (
  rows: SmallAxis,
  columns: SmallAxis,
  percent: Percent,
  seed: Int,
) {
  layout = small_layout(rows, columns)
  frame = whole_readings(layout.cell_count(), seed)
  sorted = List.filled_by(frame.size, cell => training_readings(layout, frame, cell).sorted())

  // A detector refuses such a layout.
  if sorted.any(training => training.is_empty()) { return }

  expect estimates(layout, frame, F64(percent) / 100.0)
    == sorted.map(training => training[(training.size * percent).ceil_div(100) - 1])
}
