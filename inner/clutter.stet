// What each cell remembers of its own past.

// A cell's clutter level is a moving average of its readings, over about `memory` frames. A reading
// above the threshold is left out, until the cell has been above it `persistence` frames in a row.
pub data Clutter { persistence: Size = 8, memory: Size = 32 }

// `streak` counts the latest frames in a row that raised an alarm, up to the persistence.
pub data Past { level: F64 = 0.0, streak: Size = 0 }

pub fn after_frame(past: Past, rule: Clutter, reading: F64, is_alarm: Bool) -> Past {
  // A passing peak leaves the level alone, and a frame without an alarm starts the count again.
  claim if is_alarm and past.streak + 1 < rule.persistence { identical(result.level, past.level) }
  claim result.streak <= if is_alarm { past.streak + 1 } else { 0 }

  streak = if is_alarm { min(past.streak + 1, rule.persistence) } else { 0 }
  is_passing = is_alarm and streak < rule.persistence
  Past { level: if is_passing { past.level } else { blended(past.level, rule, reading) }, streak }
}

pub fn blended(level: F64, rule: Clutter, reading: F64) -> F64 {
  weight = 1.0 / F64(rule.memory)
  level * (1.0 - weight) + reading * weight
}
