// What each cell remembers of its own past.

// A cell's clutter level is a moving average of its readings, over about `memory` frames. A reading
// above the threshold is left out, until the cell has been above it `persistence` frames in a row.
pub data Clutter { persistence: Size = 8, memory: Size = 32 }

// `streak` counts the latest frames in a row that raised an alarm, up to the persistence.
pub data Past { level: F64 = 0.0, streak: Size = 0 }

pub fn after_frame(past: Past, rule: Clutter, reading: F64, is_alarm: Bool) -> Past {
  // A passing peak leaves the level alone, and a frame without an alarm starts the count again.
  claim if is_alarm and past.streak + 1 < rule.persistence { identical(result.level, past.level) }
  claim result.streak <= if is_alarm { past.streak + 1 } else { 0 }
  claim follows_frame(result, past, rule, reading, is_alarm)

  streak = if is_alarm { min(past.streak + 1, rule.persistence) } else { 0 }
  is_passing = is_alarm and streak < rule.persistence
  Past { level: if is_passing { past.level } else { blended(past.level, rule, reading) }, streak }
}

pub fn blended(level: F64, rule: Clutter, reading: F64) -> F64 {
  weight = 1.0 / F64(rule.memory)
  level * (1.0 - weight) + reading * weight
}

// The rule for what one frame does to a cell's past.
pub spec fn follows_frame(
  now: Past,
  was: Past,
  rule: Clutter,
  reading: F64,
  is_alarm: Bool,
) -> Bool {
  in_a_row = if is_alarm { was.streak + 1 } else { 0 }
  is_learned = in_a_row == 0 or in_a_row >= rule.persistence
  level = if is_learned { moving_average(was.level, rule.memory, reading) } else { was.level }
  now.streak == min(in_a_row, rule.persistence) and identical(now.level, level)
}

// The rule for what it does if the frame is then confirmed to have been empty.
pub spec fn follows_confirmation(
  now: Past,
  was: Past,
  rule: Clutter,
  reading: F64,
  is_alarm: Bool,
) -> Bool {
  level = if is_alarm { moving_average(was.level, rule.memory, reading) } else { was.level }
  now.streak == was.streak and identical(now.level, level)
}

spec fn moving_average(level: F64, memory: Size, reading: F64) -> F64 {
  level * (1.0 - 1.0 / F64(memory)) + reading * (1.0 / F64(memory))
}
