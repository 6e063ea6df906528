// Rounding keeps numbers in order, so a higher background never has a narrower margin.
part of poisson

pub spec fn starting_margin(margin: StartingMargin, background: F64) -> F64 {
  margin.base + margin.spread * background.sqrt() + background * 1e-9
}

pub proof fn margin_grows(margin: StartingMargin, low: F64, high: F64) {
  require 0.0 <= low <= high
  claim 1.0 <= starting_margin(margin, low) <= starting_margin(margin, high)

  prove 0.0 <= low.sqrt() <= high.sqrt()
  prove 0.0 <= margin.spread * low.sqrt() <= margin.spread * high.sqrt()

  (near, far) =
    (margin.base + margin.spread * low.sqrt(), margin.base + margin.spread * high.sqrt())
  prove 1.0 <= near <= far
  prove 0.0 <= low * 1e-9 <= high * 1e-9
  adding_keeps_order(near, far, low * 1e-9, high * 1e-9)
}

pub proof fn adding_keeps_order(low: F64, high: F64, less: F64, more: F64) {
  require 0.0 <= low <= high, 0.0 <= less <= more
  claim low <= low + less <= high + more

  prove low + less <= high + less
}
