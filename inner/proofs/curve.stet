// A threshold never falls as its background or the multiplier rises, whatever the kind of noise.
part of curve

// With power, a threshold is its background times the multiplier, adjusted near an edge. With
// counts, it's the background plus its starting margin times the multiplier less 1.
pub spec fn Curve.by_rule(self, background: F64) -> F64 {
  match self {
    :power(at, edge) => background * multiplier.ratio(at, edge)
    :counts(at, margin) => background + (at - 1.0) * poisson.starting_margin(margin, background)
  }
}

pub proof fn background_raises(curve: Curve, low: F64, high: F64) {
  require not (high < low)
  claim not (curve.by_rule(high) < curve.by_rule(low))

  match curve {
    :power(at, edge) => multiplier.background_raises(low, high, at, edge)
    :counts(_, _) => {}
  }
}

pub proof fn multiplier_raises(
  edges: Edges,
  cell: Size,
  background: F64,
  low: Multiplier,
  high: Multiplier,
) {
  require cell < edges.size(), background > 0.0, low <= high
  claim edges.curve(cell, high).by_rule(background) >= edges.curve(cell, low).by_rule(background)

  match edges {
    :power(all) => multiplier.threshold_rises(background, low, high, all[cell])
    :counts(_) => {}
  }
}
