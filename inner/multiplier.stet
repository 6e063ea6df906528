// The multiplier, which turns a background into a threshold.

// The lower limit is far enough above 1 that rounding can't make a flat frame raise an alarm. The
// upper one is 500 dB, and keeps the arithmetic on multipliers finite.
pub const least = 1.000001
pub const greatest = 1e50

pub type Multiplier = F64 where least <= it <= greatest

// A cell near an edge has fewer training cells, so its estimate is noisier, and it needs a wider
// margin above its background for the same false alarm rate. Returns how many times wider, given
// the multipliers that textbook noise needs there and in the middle of the frame.
pub fn edge_factor(at_edge: Multiplier, in_middle: Multiplier) -> F64 {
  // Margins under 1 only come from very high rates, and their ratio could be anything.
  max(at_edge - 1.0, 1.0) / max(in_middle - 1.0, 1.0)
}

pub fn threshold(background: F64, multiplier: Multiplier, edge_factor: F64) -> F64 {
  background * (1.0 + (multiplier - 1.0) * edge_factor)
}
