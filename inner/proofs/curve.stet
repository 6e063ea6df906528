// A threshold never falls as its background or the multiplier rises, whatever the kind of noise.
part of curve

// With power, a threshold is its background times the multiplier, adjusted near an edge.
pub spec fn Curve.by_rule(self, background: F64) -> F64 {
  match self {
    :power(at, edge) => background * multiplier.ratio(at, edge)
  }
}

pub proof fn background_raises(curve: Curve, low: F64, high: F64) {
  require not (high < low)
  claim not (curve.by_rule(high) < curve.by_rule(low))

  match curve {
    :power(at, edge) => multiplier.background_raises(low, high, at, edge)
  }
}

pub proof fn multiplier_raises(
  edges: Edges,
  cell: Size,
  background: F64,
  low: Multiplier,
  high: Multiplier,
) {
  require cell < edges.size(), background > 0.0, low <= high
  claim edges.curve(cell, high).by_rule(background) >= edges.curve(cell, low).by_rule(background)

  match edges {
    :power(all) => multiplier.threshold_rises(background, low, high, all[cell])
  }
}
