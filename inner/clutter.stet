// What each cell remembers of its own past.
part proofs/clutter

import ./curve { Curve }

// A cell's clutter level is a moving average of its readings, over about `memory` frames. A reading
// above the threshold is left out, until the cell has been above it `persistence` frames in a row.
// So is one that's far above the cell's own past, until the cell has stayed that high for as long.
pub data Clutter { persistence: Size = 8, memory: Size = 32 }

// This rules out NaN, so that any two readings can be compared.
pub type Reading = F64 where it >= 0.0

// `streak` counts the latest frames in a row that raised an alarm, up to the persistence.
// The level starts from 0, and `fill` is the share of it that's made of readings so far.
pub data Past { level: F64 = 0.0, fill: F64 = 0.0, streak: Size = 0, rise: Rise = Rise {} }

pub fn Past.learn(self, rule: Clutter, reading: F64) -> Past {
  Past { ..self, level: blended(@level, rule, reading), fill: blended(@fill, rule, 1.0) }
}

// The mean of the readings that have been learned, which is the level once the memory is full.
pub fn Past.mean(self) -> F64? {
  if @fill == 0.0 { return none }
  @level / @fill
}

// Follows a cell that reads far above its clutter level, in runs of `persistence` frames. `frames`
// and `lowest` describe the run so far. `lasting` is the lowest reading since the start of the last
// run that was completed, so a burst that's shorter than a run can't raise it.
pub data Rise { frames: Size = 0, lowest: Reading = 0.0, lasting: Reading = 0.0 }

// What the detector makes of one cell in one frame. `curve` gives its threshold on any
// background, and `scale` turns a level from its past into a background. The floor is scaled
// already.
pub data Sample { reading: Reading, is_alarm: Bool, curve: Curve, scale: F64, noise_floor: F64 }

// The reading would be an alarm on this background, whatever the cell's neighbors read.
fn Sample.is_far_above(self, background: F64) -> Bool { @reading > @curve.threshold(background) }

// Returns the cell's new past, and whether it learned the reading.
pub fn after_frame(past: Past, rule: Clutter, sample: Sample) -> (Past, Bool) {
  // A passing peak leaves the level alone, and a frame without an alarm starts the count again.
  claim if sample.is_alarm and past.streak + 1 < rule.persistence {
    identical(result.0.level, past.level)
  }

  claim result.0.streak <= if sample.is_alarm { past.streak + 1 } else { 0 }
  claim follows_frame(result.0, past, rule, sample)
  claim result.1 == is_learned(result.0, past, rule, sample)

  streak = if sample.is_alarm { min(past.streak + 1, rule.persistence) } else { 0 }

  // Alarms alone don't show every passing peak, since a wide one raises its own thresholds.
  is_high =
    sample.is_far_above(past.level * sample.scale) and sample.is_far_above(sample.noise_floor)
  rise = past.rise.after(rule, sample.reading, is_high)
  is_sudden = is_high and sample.is_far_above(rise.lasting * sample.scale)

  is_passing = is_sudden or (sample.is_alarm and streak < rule.persistence)
  noted = Past { ..past, streak, rise }
  (if is_passing { noted } else { noted.learn(rule, sample.reading) }, not is_passing)
}

fn Rise.after(self, rule: Clutter, reading: Reading, is_high: Bool) -> Rise {
  lasting = min(@lasting, reading)
  if not is_high { return Rise { lasting } }

  lowest = if @frames == 0 { reading } else { min(@lowest, reading) }
  if @frames + 1 >= rule.persistence { return Rise { lasting: lowest } }
  Rise { frames: @frames + 1, lowest, lasting }
}

pub fn blended(level: F64, rule: Clutter, reading: F64) -> F64 {
  claim if rule.memory > 0 and not (level < 0.0 or reading < 0.0) { not (result < 0.0) }

  weight = 1.0 / F64(rule.memory)
  prove if rule.memory > 0 { 0.0 <= weight <= 1.0 }
  level * (1.0 - weight) + reading * weight
}

// The rule for what one frame does to a cell's past.
pub spec fn follows_frame(now: Past, was: Past, rule: Clutter, sample: Sample) -> Bool {
  reading = sample.reading
  is_new = is_learned(now, was, rule, sample)
  level = if is_new { moving_average(was.level, rule.memory, reading) } else { was.level }
  fill = if is_new { moving_average(was.fill, rule.memory, 1.0) } else { was.fill }
  now.streak == min(alarms_in_a_row(was, sample), rule.persistence)
    and identical(now.level, level)
    and identical(now.fill, fill)
    and identical(now.rise, was.rise.after(rule, reading, reads_high(was, sample)))
}

pub spec fn is_learned(now: Past, was: Past, rule: Clutter, sample: Sample) -> Bool {
  in_a_row = alarms_in_a_row(was, sample)
  is_sudden = reads_high(was, sample)
    and sample.reading > sample.curve.by_rule(now.rise.lasting * sample.scale)
  (in_a_row == 0 or in_a_row >= rule.persistence) and not is_sudden
}

spec fn alarms_in_a_row(was: Past, sample: Sample) -> Int {
  if sample.is_alarm { was.streak + 1 } else { 0 }
}

spec fn reads_high(was: Past, sample: Sample) -> Bool {
  sample.reading > sample.curve.by_rule(was.level * sample.scale)
    and sample.reading > sample.curve.by_rule(sample.noise_floor)
}

// The rule for what it does if the frame is then confirmed to have been empty.
pub spec fn follows_confirmation(
  now: Past,
  was: Past,
  rule: Clutter,
  reading: F64,
  is_alarm: Bool,
) -> Bool {
  level = if is_alarm { moving_average(was.level, rule.memory, reading) } else { was.level }
  fill = if is_alarm { moving_average(was.fill, rule.memory, 1.0) } else { was.fill }
  identical(now, Past { ..was, level, fill })
}

spec fn moving_average(level: F64, memory: Size, reading: F64) -> F64 {
  level * (1.0 - 1.0 / F64(memory)) + reading * (1.0 / F64(memory))
}
