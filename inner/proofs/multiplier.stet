// Rounding keeps numbers in order, so it can't put a threshold on the wrong side of another value.
part of multiplier

// The ratio of a threshold to its background.
spec fn ratio(multiplier: F64, factor: F64) -> F64 { 1.0 + (multiplier - 1.0) * factor }

proof fn ratio_is_finite(multiplier: Multiplier, factor: EdgeFactor) {
  claim 1.0 <= ratio(multiplier, factor) <= 1.0 + 3e100

  margin = (multiplier - 1.0) * factor
  prove 0.0 < multiplier - 1.0 <= 1e50
  prove margin >= 0.0
  prove margin <= 1e50 * factor
  prove 1e50 * factor <= 1e50 * 2e50
  prove margin <= 3e100
}

pub proof fn threshold_rises(
  background: F64,
  low: Multiplier,
  high: Multiplier,
  factor: EdgeFactor,
) {
  require background > 0.0, low <= high
  claim background * ratio(high, factor) >= background * ratio(low, factor)

  ratio_is_finite(low, factor)
  ratio_is_finite(high, factor)
  prove 0.0 < low - 1.0 <= high - 1.0 <= 1e50
  prove (low - 1.0) * factor <= (high - 1.0) * factor
  prove ratio(low, factor) <= ratio(high, factor)
}
