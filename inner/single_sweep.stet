// The multipliers that give a false alarm rate in one sweep of textbook noise, whose power is
// exponentially distributed and independent from cell to cell.

// For the mean of `count` cells, the rate is (1 + multiplier / count) ^ -count.
pub fn average_multiplier(count: Int, rate: F64) -> F64 {
  F64(count) * (-rate.ln() / F64(count)).expm1()
}

// For the reading at `rank` among `count` cells, the rate is the product of n / (n + multiplier)
// for the `rank` highest n up to `count` (Rohling, 1983).
pub fn ranked_multiplier(count: Int, rank: Int, rate: F64) -> F64 {
  require 1 <= rank <= count

  // This is Newton's method on the rate's logarithm. That's convex, and the first guess is too low,
  // so each step rises toward the answer without passing it. A handful of steps is usually enough.
  lowest = count - rank + 1
  var multiplier = F64(lowest) * (-rate.ln() / F64(rank)).expm1()
  for _ in 0..100 {
    var shortfall = -rate.ln(), slope = 0.0
    for n in lowest..=count {
      shortfall -= (multiplier / F64(n)).log1p()
      slope += 1.0 / (F64(n) + multiplier)
    }

    if shortfall < 1e-10 { break }
    multiplier += shortfall / slope
  }

  multiplier
}
