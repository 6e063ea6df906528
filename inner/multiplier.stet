// The multiplier, which turns a background into a threshold.
part proofs/multiplier

// The lower limit is far enough above 1 that rounding can't make a flat frame raise an alarm. The
// upper one is 500 dB, and keeps the arithmetic on multipliers finite.
pub const least = 1.000001
pub const greatest = 1e50

pub type Multiplier = F64 where least <= it <= greatest
type EdgeFactor = F64 where 0.0 < it <= 1e57
type MarginAboveOne = F64 where 0.0 < it <= greatest

// A cell near an edge has fewer training cells, so its estimate is noisier, and it needs a wider
// margin above its background for the same false alarm rate. `margin` is the one that it needs in
// textbook noise, and that's `factor` times the one that's needed in the middle of the frame.
pub data Edge { factor: EdgeFactor, margin: MarginAboveOne }

// Takes the multipliers that textbook noise needs at a cell, and in the middle of the frame.
pub fn Edge.new(at_edge: Multiplier, in_middle: Multiplier) -> Edge {
  claim if identical(at_edge, in_middle) { result.factor == 1.0 }

  Edge { factor: (at_edge - 1.0) / (in_middle - 1.0), margin: at_edge - 1.0 }
}

pub fn threshold(background: F64, multiplier: Multiplier, edge: Edge) -> F64 {
  claim if background >= 0.0 { result >= background }
  claim if background.is_nan() { result.is_nan() }

  background * threshold_ratio(multiplier, edge)
}

// How many times its background a cell's threshold is.
pub fn threshold_ratio(multiplier: Multiplier, edge: Edge) -> F64 {
  claim identical(result, ratio(multiplier, edge)) and 1.0 <= result <= 1.0 + 1e108

  proof ratio_is_finite(multiplier, edge)

  // Where the middle needs hardly any margin, the factor is huge. Without this limit, which only
  // matters above the textbook multiplier, a slightly higher multiplier would blind the edges.
  margin = multiplier - 1.0
  limit = max(edge.margin, margin * max(edge.margin, 1.0))
  1.0 + min(margin * edge.factor, limit)
}

// Returns the multiplier after an empty frame that had `alarms`, where `allowed` was the goal.
//
// What's corrected is the margin above 1. At a rate of 0.001, that's about 7 for one sweep of
// power, 0.03 for the mean of 10,000 sweeps, and at least 1 for counts. In each, raising it by 1%
// cuts the alarms by one or two times -ln(rate) percent, so one step size suits them all.
pub fn corrected(current: Multiplier, alarms: Size, allowed: F64, rate: F64) -> Multiplier {
  require 0.0 <= allowed <= 1e20
  claim if F64(alarms) <= allowed { result <= current }
  claim if F64(alarms) >= allowed { result >= current }
  claim 0.49 * current <= result <= 2.01 * current
  claim 0.49 * (current - 1.0) <= result - 1.0 <= 2.01 * (current - 1.0)

  // This is linear in the alarms, so the steps cancel out when their mean is on target. The 10
  // keeps the steps small in frames that should hardly ever have an alarm.
  error = (F64(alarms) - allowed) / (2.0 * allowed + 10.0)
  steepness = (-rate.ln()).max_ignoring_nan(1.0)
  prove -0.501 <= error <= 1e20
  prove steepness >= 1.0
  prove if error >= 0.0 { error / steepness >= 0.0 }
  prove if error < 0.0 { error / steepness >= error }
  stepped(current, min(error / steepness, 1.0))
}

// Grows the margin by the fraction `step`.
fn stepped(current: Multiplier, step: F64) -> Multiplier {
  require -0.501 <= step <= 1.0
  claim 0.49 * current <= result <= 2.01 * current
  claim 0.49 * (current - 1.0) <= result - 1.0 <= 2.01 * (current - 1.0)

  prove 1.0 <= current <= 1e50
  (current + (current - 1.0) * step).clamp(least, greatest)
}
