// Turns a cell's clutter level, which is a mean, into a background for a detector that ranks.
//
// That detector's multiplier suits its quantile, so it's too great for a mean if the quantile is
// low, and too small if it's high. In textbook noise, the level is scaled until its threshold is
// about what an averaging detector would give it. In steadier noise every quantile is nearer the
// mean, so the factor is nearer 1. Bounded noise can swing as much as textbook noise, but has no
// tail, so a level is never scaled far past what its cell has read.
import ./clutter { Highs, Past }
import ./multiplier { Edge, Multiplier }

// Nothing here is negative, so a higher level is never a lower background.
type Amount = F64 where not (it < 0.0)

// Each cell's scale is fixed at setup.
pub data Scale {
  // In textbook noise the factor is (1 + up) ^ 3 or 1 / (1 + down). The other one is 0.
  up: Amount,
  down: Amount,

  // The mean of textbook noise over its standard deviation, which is the sweeps' square root.
  steadiness: Amount,
}

// What a cell's clutter level and the noise floor are multiplied by, to make backgrounds.
pub data Factors { clutter: F64 = 1.0, floor: F64 = 1.0 }

// A level may be scaled this many times as far as the highest reading is above it. Alarms aren't
// learned, so with less room, clutter that grows would be slow to raise its limit.
const headroom = 1.25

// `for_mean` is an averaging detector's textbook multiplier.
pub fn Scale.new(for_mean: F64, edge: Edge, sweeps: F64) -> Scale {
  require sweeps >= 1.0

  prove sweeps.sqrt() >= 0.0
  in_textbook = for_mean / (1.0 + edge.margin)
  Scale {
    up: max(in_textbook.cbrt() - 1.0, 0.0),
    down: max(1.0 / in_textbook - 1.0, 0.0),
    steadiness: sweeps.sqrt(),
  }
}

// The floor is taken for clutter that never varies, which a high quantile leaves as it is.
pub inline fn Scale.factors(self, past: Past, at: Multiplier, edge: Edge) -> Factors {
  claim not (result.clutter < 0.0)

  if @up > 0.0 { return Factors { clutter: @raised(past) } }
  lowered = @lowered(at, edge)
  Factors { clutter: lowered, floor: lowered }
}

// The multiplier says how steady the noise is. This curve reaches 1 when the ratio does, and keeps
// the threshold above the level all the way, so steady clutter isn't reported forever.
fn Scale.lowered(self, at: Multiplier, edge: Edge) -> F64 {
  ratio = multiplier.threshold_ratio(at, edge)
  share = if ratio - 1.0 < edge.margin { (ratio - 1.0) / edge.margin } else { 1.0 }
  1.0 / (1.0 + @down * share)
}

// A high quantile can need a multiplier of about 1 in any noise, so here the cell's own swing has
// to say. The cube root of a noisy power is close to normal (Wilson and Hilferty, 1931), so a
// quantile's cube root grows about in step with the swing.
inline fn Scale.raised(self, past: Past) -> F64 {
  Past { level, variation, .. } = past
  swing = variation.swing * @steadiness
  share = if swing < level { swing / level } else { 1.0 }
  root = 1.0 + @up * share
  for_tail = root * root * root

  // Neither is NaN, and allowing for that makes `max` slower.
  Highs { current, previous, .. } = variation.highs
  highest = if current > previous { current } else { previous }
  if highest >= level * for_tail { return for_tail }
  min(for_tail, 1.0 + headroom * max(highest / level - 1.0, 0.0))
}
