// The multipliers that give a false alarm rate in textbook noise, whose power is exponentially
// distributed and independent from cell to cell.

// For the mean of `count` cells, the rate is (1 + multiplier / count) ^ -count.
pub fn average_multiplier(count: Int, rate: F64) -> F64 {
  F64(count) * (-rate.ln() / F64(count)).expm1()
}
