// Turns a cell's clutter level, which is a mean, into a background for a detector that ranks.
//
// That detector's multiplier suits its quantile, so it's too great for a mean if the quantile is
// low, and too small if it's high. In textbook noise, the level is scaled until its threshold is
// about what an averaging detector would give it. In steadier noise every quantile is nearer the
// mean, so the factor is nearer 1. Bounded noise can swing as much as textbook noise, but has no
// tail, so a level is never scaled far past what its cell has read.
import ./clutter { Clutter }
import ./multiplier { Edge }

// Nothing here is negative, so a higher level is never a lower background.
type Amount = F64 where not (it < 0.0)

pub data Scale {
  // In textbook noise the factor is (1 + up) ^ 3 or 1 / (1 + down). The other one is 0.
  up: Amount,
  down: Amount,

  // The mean of textbook noise over its standard deviation, which is the sweeps' square root.
  steadiness: Amount,

  // A moving average of how far each learned reading moved, and the last of those readings. The
  // swing is 0 if they're steady, and a little over their standard deviation in textbook noise.
  swing: Amount = 0.0,
  last: F64 = 0.0,
  highs: Highs = Highs {},
}

// Learned readings are taken in spans. These are the highest in this span, which has had `count` of
// them, and in the one before.
pub data Highs { count: Int = 0, current: F64 = 0.0, previous: F64 = 0.0 }

// A span is this many times the memory, so that it seldom misses a tail that's there.
const memories_in_span = 16

// A level may be scaled this many times as far as the highest reading is above it. Alarms aren't
// learned, so with less room, clutter that grows would be slow to raise its limit.
const headroom = 1.25

// `for_mean` is an averaging detector's textbook multiplier.
pub fn Scale.new(for_mean: F64, edge: Edge, sweeps: F64) -> Scale {
  require sweeps >= 1.0

  prove sweeps.sqrt() >= 0.0
  in_textbook = for_mean / (1.0 + edge.margin)
  Scale {
    up: max(in_textbook.cbrt() - 1.0, 0.0),
    down: max(1.0 / in_textbook - 1.0, 0.0),
    steadiness: sweeps.sqrt(),
  }
}

// `ratio` is that of the cell's threshold to its background.
pub fn Scale.factor(self, level: F64, edge: Edge, ratio: F64) -> F64 {
  require ratio >= 1.0
  claim not (result < 0.0)

  if @up > 0.0 { @raised(level) } else { @when_steady(edge, ratio) }
}

// The factor for a level that never varies, such as the noise floor. It's 1 for a high quantile.
//
// The multiplier says how steady the noise is. This curve reaches 1 when the ratio does, and keeps
// the threshold above the level all the way, so steady clutter isn't reported forever.
pub fn Scale.when_steady(self, edge: Edge, ratio: F64) -> F64 {
  share = min((ratio - 1.0) / edge.margin, 1.0)
  1.0 / (1.0 + @down * share)
}

// A high quantile can need a multiplier of about 1 in any noise, so here the cell's own swing has
// to say. The cube root of a noisy power is close to normal (Wilson and Hilferty, 1931), so a
// quantile's cube root grows about in step with the swing.
fn Scale.raised(self, level: F64) -> F64 {
  swing = @swing * @steadiness
  share = if swing < level { swing / level } else { 1.0 }
  root = 1.0 + @up * share
  for_tail = root * root * root
  highest = max(@highs.current, @highs.previous)
  if highest >= level * for_tail { return for_tail }
  min(for_tail, 1.0 + headroom * max(highest / level - 1.0, 0.0))
}

// Returns the scale once a cell with this level has learned a reading.
pub fn Scale.after(self, rule: Clutter, level: F64, reading: F64) -> Scale {
  require rule.memory > 0

  // A dip under the level shows clutter that fades slowly. A reading above it may just be steady
  // clutter that's still being learned, so that only counts as far as it is from the last one.
  moved = max((reading - @last).abs(), level - reading)
  swing = clutter.blended(@swing, rule, moved)
  Scale { ..self, swing, last: reading, highs: @highs.after(rule, reading) }
}

fn Highs.after(self, rule: Clutter, reading: F64) -> Highs {
  current = max(@current, reading)
  if @count >= memories_in_span * rule.memory - 1 { return Highs { previous: current } }
  Highs { ..self, count: @count + 1, current }
}

pub spec fn Highs.are_blank(self) -> Bool { @count == 0 and @current == 0.0 and @previous == 0.0 }
