// Sets each cell's background, and its threshold on that background.
part of cfar

inline fn Detector.background(self, cell: Size, estimate: F64, level: F64) -> F64 {
  require cell < @pasts.size()

  factors = @factors(cell)
  max(max(estimate, level * factors.clutter), @settings.noise_floor * factors.floor)
}

internal inline fn Detector.factors(self, cell: Size) -> Factors {
  require cell < @edges.size()
  claim identical(result, @factors_by_rule(cell))

  scales = @scales else return Factors {}
  :power(edges) = @edges else never
  scales[cell].factors(@pasts.at(cell), @multiplier, edges[cell])
}

fn Detector.thresholds(self, backgrounds: [F64]) -> List<F64> {
  require backgrounds.size == @edges.size()
  claim identical(result, @thresholds_by_rule(backgrounds))
  claim if @settings.noise is :counts {
    every threshold in result { not (threshold < 1.0) }
  }

  List.filled_by(backgrounds.size, cell => @threshold(cell, backgrounds[cell]))
}

internal fn Detector.threshold(self, cell: Size, background: F64) -> F64 {
  require cell < @edges.size()
  claim identical(result, @threshold_by_rule(cell, background))
  claim if @settings.noise is :counts { not (result < 1.0) }

  // A floor that's scaled down is multiplied back up, but rounding can leave it short, and so can
  // a multiplier that has fallen since the background was reported.
  max(@edges.curve(cell, @multiplier).threshold(background), @settings.noise_floor)
}
