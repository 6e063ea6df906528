// A threshold never falls as its background or the multiplier rises, whatever the kind of noise.
part of curve

// With power, a threshold is its background times the multiplier, adjusted near an edge. With
// counts, it's the background plus its starting margin times the multiplier less 1.
pub spec fn Curve.by_rule(self, background: F64) -> F64 {
  match self {
    :power(at, edge) => background * multiplier.ratio(at, edge)
    :counts(at, margin) => background + (at - 1.0) * poisson.starting_margin(margin, background)
  }
}

pub proof fn background_raises(curve: Curve, low: F64, high: F64) {
  require not (high < low)
  claim not (curve.by_rule(high) < curve.by_rule(low))

  match curve {
    :power(at, edge) => multiplier.background_raises(low, high, at, edge)
    :counts(at, margin) => if 0.0 <= low <= high {
      poisson.margin_grows(margin, low, high)
      (narrow, wide) = (poisson.starting_margin(margin, low), poisson.starting_margin(margin, high))
      prove at - 1.0 > 0.0
      prove 0.0 <= (at - 1.0) * narrow <= (at - 1.0) * wide
      poisson.adding_keeps_order(low, high, (at - 1.0) * narrow, (at - 1.0) * wide)
    } else if low < 0.0 {
      prove low.sqrt().is_nan()
      prove curve.by_rule(low).is_nan()
    } else {
      prove curve.by_rule(low).is_nan() or curve.by_rule(high).is_nan()
    }
  }
}

pub proof fn multiplier_raises(
  edges: Edges,
  cell: Size,
  background: F64,
  low: Multiplier,
  high: Multiplier,
) {
  require cell < edges.size(), background >= 0.0, low <= high
  claim edges.curve(cell, high).by_rule(background) >= edges.curve(cell, low).by_rule(background)

  match edges {
    :power(all) => multiplier.threshold_rises(background, low, high, all[cell])
    :counts(all) => {
      poisson.margin_grows(all[cell], background, background)
      starting = poisson.starting_margin(all[cell], background)
      prove 0.0 < low - 1.0 <= high - 1.0
      prove 0.0 <= (low - 1.0) * starting <= (high - 1.0) * starting
      poisson.adding_keeps_order(
        background,
        background,
        (low - 1.0) * starting,
        (high - 1.0) * starting,
      )
    }
  }
}

pub proof fn is_a_number(curve: Curve, background: F64) {
  require background >= 0.0
  claim curve.by_rule(background) >= background

  prove curve.threshold(background) >= background
}
