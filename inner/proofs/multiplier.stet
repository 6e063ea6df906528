// Rounding keeps numbers in order, so it can't put a threshold on the wrong side of another value.
part of multiplier

// The ratio of a threshold to its background. The multiplier's margin above 1 is scaled by the
// cell's edge factor, up to a limit.
pub spec fn ratio(multiplier: F64, edge: Edge) -> F64 {
  margin = multiplier - 1.0
  1.0 + min(margin * edge.factor, max(edge.margin, margin * max(edge.margin, 1.0)))
}

proof fn ratio_is_finite(multiplier: Multiplier, edge: Edge) {
  claim 1.0 <= ratio(multiplier, edge) <= 1.0 + 1e108

  margin = multiplier - 1.0
  prove 0.0 < margin <= 1e50
  product_is_finite(margin, edge.factor)
  product_is_finite(margin, max(edge.margin, 1.0))
  limit = max(edge.margin, margin * max(edge.margin, 1.0))
  adding_one_keeps_order(0.0, min(margin * edge.factor, limit))
}

proof fn product_is_finite(margin: MarginAboveOne, factor: EdgeFactor) {
  claim 0.0 <= margin * factor <= 1e108

  prove margin * factor <= 1e50 * factor
  prove 1e50 * factor <= 1e50 * 1e57
}

proof fn adding_one_keeps_order(low: F64, high: F64) {
  require 0.0 <= low <= high <= 1e108
  claim 1.0 <= 1.0 + low <= 1.0 + high <= 1.0 + 1e108

  prove 1.0 + low >= 1.0
}

pub proof fn background_raises(low: F64, high: F64, multiplier: Multiplier, edge: Edge) {
  require not (high < low)
  claim not (high * ratio(multiplier, edge) < low * ratio(multiplier, edge))

  ratio_is_finite(multiplier, edge)
}

pub proof fn threshold_rises(background: F64, low: Multiplier, high: Multiplier, edge: Edge) {
  require background >= 0.0, low <= high
  claim background * ratio(high, edge) >= background * ratio(low, edge)

  ratio_is_finite(low, edge)
  ratio_is_finite(high, edge)
  (narrow, wide, widening) = (low - 1.0, high - 1.0, max(edge.margin, 1.0))
  prove 0.0 < narrow <= wide <= 1e50
  product_is_finite(narrow, edge.factor)
  product_is_finite(wide, edge.factor)
  product_is_finite(narrow, widening)
  product_is_finite(wide, widening)
  prove narrow * edge.factor <= wide * edge.factor
  prove narrow * widening <= wide * widening
  adding_one_keeps_order(
    min(narrow * edge.factor, max(edge.margin, narrow * widening)),
    min(wide * edge.factor, max(edge.margin, wide * widening)),
  )
  prove ratio(low, edge) <= ratio(high, edge)
}
