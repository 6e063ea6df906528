expect normal_deviations(1e-3).is_near(3.090232, 1e-6)
expect normal_deviations(1e-9).is_near(5.997807, 1e-6)

// The least count that's at all likely, and the chance of each count from there on.
fn chances(mean: F64) -> (Int, List<F64>) {
  reach = 10.0 * mean.sqrt() + 30.0
  first = (mean - reach).to_int_clamped(0)
  var chance = (F64(first) * mean.ln() - mean - F64(first + 1).ln_gamma()).exp(), all = List<F64>()
  for count in first..(mean + reach).to_int_clamped(0) {
    all.push(chance)
    chance *= mean / F64(count + 1)
  }

  (first, all)
}

// Adds up the chance of an alarm over each total that the training cells may have.
fn exact_rate(training_count: Size, rate: F64, mean: F64) -> F64 {
  margin = margins([training_count], rate)[0]
  (least_reading, readings) = chances(mean)
  var at_least = readings + [0.0], alarms = 0.0
  for at in reverse 0..readings.size { at_least[at] += at_least[at + 1] }

  (least_total, totals) = chances(mean * F64(training_count))
  for at, chance in totals {
    background = F64(least_total + at) / F64(training_count)
    least_alarm = (background + margin.above(background)).floor().to_int_clamped(0) + 1
    alarms += chance * at_least[(least_alarm - least_reading).clamp(0, readings.size)]
  }

  alarms
}

// The rate rises and falls as thresholds pass whole numbers, so the steps here are small.
test "at any mean, the exact rate is at most 1.3 times the chosen one" {
  set_time_limit(120s)
  training_count = each(1, 2, 4, 8, 9, 10, 11, 12, 16, 24, 32, 40, 144, 2000)
  for tenths in 20..=90 {
    rate = (10.0).pow(-F64(tenths) / 10.0)
    var mean = 0.001
    while mean < 20_000.0 {
      expect exact_rate(training_count, rate, mean) <= 1.3 * rate
      mean *= if mean < 20.0 { 1.04 } else { 2.0 }
    }
  }
}

type Training = Int where 8 <= it <= 5000
type Fraction = Int where 0 <= it <= 1_000_000

test "that holds between those steps too" (
  training_count: Training,
  rarity: Fraction,
  size: Fraction,
) {
  rate = 0.01 * (1e-7).pow(F64(rarity) / 1e6)
  mean = 1e-5 * (1e9).pow(F64(size) / 1e6)
  expect exact_rate(training_count, rate, mean) <= 1.3 * rate
}

test "where counts are large, the rate is close to the chosen one" {
  rate = each(1e-9, 1e-3, 0.01)
  for training_count in [8, 16, 32, 144] {
    expect exact_rate(training_count, rate, 100.0) >= 0.35 * rate
    expect exact_rate(training_count, rate, 10_000.0) >= 0.9 * rate
  }
}
