// What each cell remembers of its own past.
part proofs/clutter

import ./curve { Curve }

// A cell's clutter level is a moving average of its readings, over about `memory` frames. A reading
// above the threshold is left out, until the cell has been above it `persistence` frames in a row.
// So is one that's far above the cell's own past, until the cell has stayed that high for as long.
pub data Clutter { persistence: Size = 8, memory: Size = 32 }

// This rules out NaN, so that any two readings can be compared.
pub type Reading = F64 where it >= 0.0

pub data Past {
  // The level starts from 0, and `fill` is the share of it that's made of readings so far.
  level: F64 = 0.0,
  fill: F64 = 0.0,

  // The latest frames in a row that raised an alarm, up to the persistence.
  streak: Size = 0,
  rise: Rise = Rise {},
  variation: Variation = Variation {},
}

pub inline fn Past.learn(self, rule: Clutter, reading: F64) -> Past {
  proved require rule.memory > 0

  Past {
    ..self,
    level: blended(@level, rule, reading),
    fill: blended(@fill, rule, 1.0),
    variation: @variation.after(rule, @level, reading),
  }
}

// The mean of the readings that have been learned, which is the level once the memory is full.
pub fn Past.mean(self) -> F64? {
  if @fill == 0.0 { return none }
  @level / @fill
}

// Follows a cell that reads far above its clutter level, in runs of `persistence` frames. `frames`
// and `lowest` describe the run so far. `lasting` is the lowest reading since the start of the last
// run that was completed, so a burst that's shorter than a run can't raise it.
pub data Rise { frames: Size = 0, lowest: Reading = 0.0, lasting: Reading = 0.0 }

// How the learned readings vary. `swing` is a moving average of how far each one moved. It's 0 if
// they're steady, and a little over their standard deviation in textbook noise.
pub type Variation {
  pub readonly swing: F64 = 0.0,
  last: F64 = 0.0,
  pub readonly highs: Highs = Highs {},
}
  // A `where` would be tested as the code runs, even for a variation that's then dropped.
  claim not (@swing < 0.0)

// Learned readings are taken in spans. These are the highest in this span, which has had `count` of
// them, and in the one before.
pub data Highs { count: Int = 0, current: F64 = 0.0, previous: F64 = 0.0 }

// A span is this many times the memory, so that it seldom misses a tail that's there.
const memories_in_span = 16

// What the detector makes of one cell in one frame. `curve` gives its threshold on any
// background, and `scale` turns a level from its past into a background. The floor is scaled
// already.
pub data Sample { reading: Reading, is_alarm: Bool, curve: Curve, scale: F64, noise_floor: F64 }

// The reading would be an alarm on this background, whatever the cell's neighbors read.
fn Sample.is_far_above(self, background: F64) -> Bool { @reading > @curve.threshold(background) }

pub inline fn after_frame(past: Past, rule: Clutter, sample: Sample) -> Past {
  proved require rule.memory > 0

  // A passing peak leaves the level alone, and a frame without an alarm starts the count again.
  claim if sample.is_alarm and past.streak + 1 < rule.persistence {
    identical(result.level, past.level)
  }

  claim result.streak <= if sample.is_alarm { past.streak + 1 } else { 0 }
  claim follows_frame(result, past, rule, sample)
  claim variation_follows(
    result,
    past,
    rule,
    sample.reading,
    is_learned(result, past, rule, sample),
  )

  streak = if sample.is_alarm { min(past.streak + 1, rule.persistence) } else { 0 }

  // Alarms alone don't show every passing peak, since a wide one raises its own thresholds.
  is_high =
    sample.is_far_above(past.level * sample.scale) and sample.is_far_above(sample.noise_floor)
  rise = past.rise.after(rule, sample.reading, is_high)
  is_sudden = is_high and sample.is_far_above(rise.lasting * sample.scale)

  is_passing = is_sudden or (sample.is_alarm and streak < rule.persistence)
  noted = Past { ..past, streak, rise }
  if is_passing { noted } else { noted.learn(rule, sample.reading) }
}

fn Rise.after(self, rule: Clutter, reading: Reading, is_high: Bool) -> Rise {
  lasting = min(@lasting, reading)
  if not is_high { return Rise { lasting } }

  lowest = if @frames == 0 { reading } else { min(@lowest, reading) }
  if @frames + 1 >= rule.persistence { return Rise { lasting: lowest } }
  Rise { frames: @frames + 1, lowest, lasting }
}

inline fn Variation.after(self, rule: Clutter, level: F64, reading: F64) -> Variation {
  proved require rule.memory > 0

  // A dip under the level shows clutter that fades slowly. A reading above it may just be steady
  // clutter that's still being learned, so that only counts as far as it is from the last one.
  moved = max((reading - @last).abs(), level - reading)
  Variation {
    swing: blended(@swing, rule, moved),
    last: reading,
    highs: @highs.after(rule, reading),
  }
}

fn Highs.after(self, rule: Clutter, reading: F64) -> Highs {
  // Neither is NaN, and allowing for that makes `max` slower.
  current = if reading > @current { reading } else { @current }
  if @count >= memories_in_span * rule.memory - 1 { return Highs { previous: current } }
  Highs { ..self, count: @count + 1, current }
}

fn blended(level: F64, rule: Clutter, reading: F64) -> F64 {
  claim if rule.memory > 0 and not (level < 0.0 or reading < 0.0) { not (result < 0.0) }

  weight = 1.0 / F64(rule.memory)
  prove if rule.memory > 0 { 0.0 <= weight <= 1.0 }
  level * (1.0 - weight) + reading * weight
}

// The rule for what one frame does to a cell's past.
pub spec fn follows_frame(now: Past, was: Past, rule: Clutter, sample: Sample) -> Bool {
  reading = sample.reading
  is_new = is_learned(now, was, rule, sample)
  level = if is_new { moving_average(was.level, rule.memory, reading) } else { was.level }
  fill = if is_new { moving_average(was.fill, rule.memory, 1.0) } else { was.fill }
  now.streak == min(alarms_in_a_row(was, sample), rule.persistence)
    and identical(now.level, level)
    and identical(now.fill, fill)
    and identical(now.rise, was.rise.after(rule, reading, reads_high(was, sample)))
}

pub spec fn is_learned(now: Past, was: Past, rule: Clutter, sample: Sample) -> Bool {
  in_a_row = alarms_in_a_row(was, sample)
  is_sudden = reads_high(was, sample)
    and sample.reading > sample.curve.by_rule(now.rise.lasting * sample.scale)
  (in_a_row == 0 or in_a_row >= rule.persistence) and not is_sudden
}

spec fn alarms_in_a_row(was: Past, sample: Sample) -> Int {
  if sample.is_alarm { was.streak + 1 } else { 0 }
}

spec fn reads_high(was: Past, sample: Sample) -> Bool {
  sample.reading > sample.curve.by_rule(was.level * sample.scale)
    and sample.reading > sample.curve.by_rule(sample.noise_floor)
}

// The rule for what it does if the frame is then confirmed to have been empty.
pub spec fn follows_confirmation(
  now: Past,
  was: Past,
  rule: Clutter,
  reading: F64,
  is_alarm: Bool,
) -> Bool {
  level = if is_alarm { moving_average(was.level, rule.memory, reading) } else { was.level }
  fill = if is_alarm { moving_average(was.fill, rule.memory, 1.0) } else { was.fill }
  identical(now, Past { ..was, level, fill, variation: now.variation })
}

// The variation takes in just the readings that the level does.
pub spec fn variation_follows(
  now: Past,
  was: Past,
  rule: Clutter,
  reading: F64,
  is_new: Bool,
) -> Bool {
  rule.memory > 0
    and identical(
      now.variation,
      if is_new { was.variation.after(rule, was.level, reading) } else { was.variation },
    )
}

spec fn moving_average(level: F64, memory: Size, reading: F64) -> F64 {
  level * (1.0 - 1.0 / F64(memory)) + reading * (1.0 / F64(memory))
}

// A past with nothing in it. It's spelled out, so that a slip in a default doesn't change it too.
pub spec fn blank() -> Past {
  highs = Highs { count: 0, current: 0.0, previous: 0.0 }
  Past {
    level: 0.0,
    fill: 0.0,
    streak: 0,
    rise: Rise { frames: 0, lowest: 0.0, lasting: 0.0 },
    variation: Variation { swing: 0.0, last: 0.0, highs },
  }
}
