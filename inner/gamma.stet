// The distribution of the mean of `shape` readings of exponentially distributed power, each with a
// mean of 1. It's a gamma distribution, so the shape needn't be whole.
//
// Everything here is a logarithm, since rates go down to the least float.
import math { tau }

// `ln_peak` is the density of a mean's logarithm at 0, where it's greatest.
pub type Gamma { shape: F64, ln_peak: F64 }

// The chances that a mean is below some value, and above it.
pub data Tails { ln_below: F64, ln_above: F64 }

// The shape is at least 1.
pub fn Gamma.new(shape: F64) -> Gamma {
  // For a large shape the exact terms nearly cancel, and Stirling's series is closer.
  ln_peak = if shape < 1000.0 {
    shape * shape.ln() - shape - shape.ln_gamma()
  } else {
    0.5 * (shape / tau).ln() - 1.0 / (12.0 * shape)
  }

  Gamma { shape, ln_peak }
}

// The density of a mean's logarithm.
pub fn Gamma.ln_density(self, ln_mean: F64) -> F64 {
  @ln_peak + @shape * (ln_mean - ln_mean.expm1())
}

// Each tail is worked out directly where it's the small one, so neither is lost to rounding.
pub fn Gamma.tails(self, ln_mean: F64) -> Tails {
  sum = @shape * ln_mean.exp()
  if sum < @shape + 1.0 {
    ln_below = @ln_density(ln_mean) + lower_series(@shape, sum).ln()
    return Tails { ln_below, ln_above: ln_of_rest(ln_below) }
  }

  ln_above = @ln_density(ln_mean) - upper_fraction(@shape, sum).ln()
  Tails { ln_below: ln_of_rest(ln_above), ln_above }
}

fn ln_of_rest(ln_chance: F64) -> F64 { (-ln_chance.exp()).log1p() }

// Both expansions need at most about 8 terms for each unit of the shape's square root, which is 800
// for the most sweeps.
const most_terms = 2000

// The lower tail over the density (Abramowitz and Stegun, 6.5.29).
fn lower_series(shape: F64, sum: F64) -> F64 {
  var term = 1.0 / shape, total = term
  for n in 1..most_terms {
    term *= sum / (shape + F64(n))
    total += term
    if term < 1e-16 * total { break }
  }

  total
}

// The density over the upper tail. It's Legendre's continued fraction, by Lentz's method.
fn upper_fraction(shape: F64, sum: F64) -> F64 {
  var fraction = sum + 1.0 - shape, forward = fraction, backward = 0.0
  for n in 1..most_terms {
    numerator = F64(n) * (shape - F64(n))
    denominator = sum + 1.0 - shape + 2.0 * F64(n)
    forward = denominator + numerator / forward
    backward = 1.0 / (denominator + numerator * backward)
    fraction *= forward * backward
    if not ((forward * backward - 1.0).abs() > 1e-15) { break }
  }

  fraction
}
