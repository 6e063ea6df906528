// With a whole shape, the upper tail is the chance of fewer than that many Poisson events.
test "the tails of a whole shape are sums of Poisson terms" {
  shape = each(1, 2, 16, 999, 1000, 10_000)
  gamma = Gamma.new(F64(shape))
  for deviations in [-9.0, -1.0, 0.0, 0.01, 0.7, 3.0] {
    ln_mean = deviations / F64(shape).sqrt()
    sum = F64(shape) * ln_mean.exp()
    terms = List.filled_by(2 * shape + 200, n => {
      (F64(n) * sum.ln() - sum - F64(n + 1).ln_gamma()).exp()
    })

    tails = gamma.tails(ln_mean)
    expect tails.ln_above.is_near(terms[..shape].sum().ln(), 1e-9)
    expect tails.ln_below.is_near(terms[shape..].sum().ln(), 1e-9)
  }
}

test "a shape needn't be whole" {
  sum = each(0.01, 2.4, 2.6, 40.0, 600.0)
  above = sum.sqrt().erfc() + (8.0 * sum / tau).sqrt() * (-sum).exp()
  expect Gamma.new(1.5).tails((sum / 1.5).ln()).ln_above.is_near(above.ln(), 1e-12)
}

test "a tail may be far under the least float" {
  expect Gamma.new(1.0).tails(-2000.0).ln_below.is_near(-2000.0, 1e-9)
  expect Gamma.new(1.0).tails((2000.0).ln()).ln_above.is_near(-2000.0, 1e-9)
}
