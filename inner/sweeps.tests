import ./single_sweep

test "one sweep gives the multipliers that have a closed form" {
  rate = each(0.3, 1e-3, 1e-12, 1e-45, 1e-300)
  for count in [1, 2, 7, 144, 20_000] {
    exact = single_sweep.average_multiplier(count, rate)
    expect (average_multiplier(1.0, count, rate) / exact).is_near(1.0, 1e-7)
    for rank in [1, count.ceil_div(2), count] {
      ranked = max(single_sweep.ranked_multiplier(count, rank, rate), 1.0)
      expect (ranked_multiplier(1.0, count, rank, rate) / ranked).is_near(1.0, 1e-7)
    }
  }
}

// With whole sweeps, an average's rate is the start of a negative binomial series.
test "an average's multiplier gives back its rate" {
  sweeps = each(2, 16, 1000, 10_000)
  rate = each(0.3, 1e-3, 1e-12, 1e-250)
  for count in [1, 2, 32, 144, 1_000_000] {
    odds = average_multiplier(F64(sweeps), count, rate) / F64(count)
    trained = F64(sweeps * count)
    var ln_term = -trained * odds.log1p(), total = 0.0
    for n in 0..sweeps {
      total += ln_term.exp()
      ln_term += ((trained + F64(n)) / F64(n + 1) * odds / (1.0 + odds)).ln()
    }

    expect (total / rate).is_near(1.0, 1e-6)
  }
}

// This integrates over the reading and not the estimate, on a fine grid that's fixed. An alarm
// needs at least `rank` training cells to be under the reading over the multiplier.
fn plain_ranked_rate(sweeps: F64, count: Int, rank: Int, ratio: F64) -> F64 {
  each_cell = Gamma.new(sweeps)
  step = 0.01 / sweeps.sqrt()
  var rate = 0.0
  for n in -1500..1000 {
    tails = each_cell.tails(F64(n) * step - ratio.ln())
    var ways = 1.0, chance = 0.0
    for over in 0..=count - rank {
      chance += ways * (F64(count - over) * tails.ln_below + F64(over) * tails.ln_above).exp()
      ways *= F64(count - over) / F64(over + 1)
    }

    rate += chance * each_cell.ln_density(F64(n) * step).exp() * step
  }

  rate
}

test "a ranked multiplier gives back its rate" {
  set_time_limit(120s)
  sweeps = each(1.01, 2.5, 16.0, 10_000.0)
  rate = each(1e-3, 1e-12)
  for count in [1, 2, 32, 144] {
    for rank in [1, count.ceil_div(2), count] {
      ratio = ranked_multiplier(sweeps, count, rank, rate)
      expect (plain_ranked_rate(sweeps, count, rank, ratio) / rate).is_near(1.0, 1e-6)
    }
  }
}

test "a rate that's too high gives 1, and a lower rate never gives a lower multiplier" {
  sweeps = each(1.000001, 3.0, 10_000.0)
  count = each(1, 40, 1_000_000)
  for rank in [1, count.ceil_div(2), count] {
    rates = [0.9999999999999999, 0.5, 0.01, 1e-20, 1e-200, 5e-324]
    ranked = rates.map(rate => ranked_multiplier(sweeps, count, rank, rate))
    averaged = rates.map(rate => average_multiplier(sweeps, count, rate))
    for ratios in [ranked, averaged] {
      expect ratios[0] == 1.0 and ratios[5] > 1.0
      for at in 1..6 { expect ratios[at - 1] <= ratios[at] }
    }
  }
}
