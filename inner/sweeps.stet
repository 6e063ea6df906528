// The multipliers that give a false alarm rate when each reading is the mean of several sweeps of
// textbook power. They have no closed form, so the rate is integrated, and the multiplier is
// searched for. Where one would be under 1, the answer is 1.
import ./gamma { Gamma }

pub fn average_multiplier(sweeps: F64, count: Int, rate: F64) -> F64 {
  multiplier(sweeps, Estimate { each: Gamma.new(sweeps * F64(count)) }, rate)
}

pub fn ranked_multiplier(sweeps: F64, count: Int, rank: Int, rate: F64) -> F64 {
  require 1 <= rank <= count

  (below, above) = (F64(rank - 1), F64(count - rank))
  ln_ways = (F64(count) + 1.0).ln_gamma() - (below + 1.0).ln_gamma() - (above + 1.0).ln_gamma()
  multiplier(sweeps, Estimate { each: Gamma.new(sweeps), below, above, ln_ways }, rate)
}

// The distribution of a neighborhood estimate. It's one of several values, with `below` of the
// others under it and `above` over it. An average is a single value, made of many more sweeps.
data Estimate { each: Gamma, below: F64 = 0.0, above: F64 = 0.0, ln_ways: F64 = 0.0 }

fn Estimate.ln_density(self, ln_value: F64) -> F64 {
  alone = @each.ln_density(ln_value)
  if @below + @above == 0.0 { return alone }
  tails = @each.tails(ln_value)
  @ln_ways + alone + @below * tails.ln_below + @above * tails.ln_above
}

// This is the secant method on the logarithms of the multiplier and the rate. That curve is
// concave, so from two guesses that are too high, each step falls toward the answer without passing
// it.
fn multiplier(sweeps: F64, estimate: Estimate, rate: F64) -> F64 {
  reading = Gamma.new(sweeps)
  if ln_rate(reading, estimate, 0.0) <= rate.ln() { return 1.0 }

  // The doubling stops past the greatest float's logarithm, even for the most sweeps.
  var guess = 1.0 / sweeps.sqrt(), room = 0.0
  for _ in 0..20 {
    room = rate.ln() - ln_rate(reading, estimate, guess)
    if room >= 0.0 { break }
    guess *= 2.0
  }

  var last_guess = 1.1 * guess, last_room = rate.ln() - ln_rate(reading, estimate, last_guess)
  for _ in 0..100 {
    if not (1e-9 < room < last_room) { break }
    step = room * (last_guess - guess) / (last_room - room)
    last_guess = guess
    last_room = room
    guess -= step
    room = rate.ln() - ln_rate(reading, estimate, guess)
  }

  guess.exp()
}

// The chance that a reading is above the estimate times the multiplier.
fn ln_rate(reading: Gamma, estimate: Estimate, ln_multiplier: F64) -> F64 {
  ln_integral(-ln_multiplier, ln_value => {
    estimate.ln_density(ln_value) + reading.tails(ln_value + ln_multiplier).ln_above
  })
}

// Integrates a smooth hill, given its logarithm. The trapezoid rule is good to about nine digits on
// such a curve, if its step is under half of the hill's standard deviation.
fn ln_integral(start: F64, ln_height: fn(F64) -> F64) -> F64 {
  // Climb to the top, and shorten the step until the hill is nearly flat on either side.
  var at = start, top = ln_height(start), step = 1.0
  for _ in 0..most_steps {
    (left, right) = (ln_height(at - step), ln_height(at + step))
    if left > top {
      at -= step
      top = left
    } else if right > top {
      at += step
      top = right
    } else if 2.0 * top - left - right < 0.16 {
      break
    } else {
      step *= 0.7
    }
  }

  var total = 1.0
  for stride in [-step, step] {
    for n in 1..most_steps {
      height = (ln_height(at + F64(n) * stride) - top).exp()
      total += height
      if height < 1e-12 { break }
    }
  }

  top + (total * step).ln()
}

// Each of those loops takes up to about a hundred steps. This only shows that they end.
const most_steps = 1000
