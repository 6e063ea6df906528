// The margin that a count needs above its background, when the counts are Poisson noise.
//
// Whatever their mean, the events in a cell and its training cells fall on each of them alike. So
// given their total, the cell's share is binomial, and the margin is that distribution's quantile.
part proofs/poisson

// A counter's multiplier starts here, where each margin has its starting size, and never goes
// under. Sparse counts can't reach the chosen rate, and chasing it would let a lone count through.
pub const least_multiplier = 2.0

// How many standard deviations above its mean a normal reading has to be.
type Deviations = F64 where 1e-6 <= it <= 40.0

// The base keeps a lone count among zeros from being an alarm.
type Base = F64 where it >= 1.0
type Spread = F64 where 1e-6 <= it <= 60.0

// How far a new counter's threshold is above its background: `base + spread * sqrt(background)`.
pub data StartingMargin { base: Base, spread: Spread }

// Returns each cell's margin, given its number of training cells.
pub fn margins(training_counts: [Size], rate: F64) -> List<StartingMargin> {
  proved require every count in training_counts { count > 0 }
  claim are_margins(result, training_counts, rate)

  deviations = normal_deviations(rate)
  training_counts.map(count => StartingMargin.new(count, rate, deviations))
}

// Each cell's margin follows from the rate and its own number of training cells.
pub spec fn are_margins(all: [StartingMargin], training_counts: [Int], rate: F64) -> Bool {
  all.size == training_counts.size and every cell, margin in all {
    count = training_counts[cell]
    0 < count <= 1 << 56
      and identical(margin, StartingMargin.new(count, rate, normal_deviations(rate)))
  }
}

fn StartingMargin.new(training_count: Size, rate: F64, deviations: Deviations) -> StartingMargin {
  require training_count > 0

  // This allows for the binomial's skew (Cornish and Fisher, 1938). The half is for counts being
  // whole, so that the rate holds even where a threshold is just under a whole number.
  count = F64(training_count)
  square = deviations * deviations
  for_many = (square - 1.0) / 6.0 + (2.0 * square + 1.0) / (6.0 * count) + 0.5

  // That's too little if the training cells are few and all read 0. The chance that n events all
  // miss them is (count + 1) ^ -n.
  for_none = -rate.ln() / count.log1p() - 0.5
  base = max(for_many, for_none).max_ignoring_nan(1.0)
  prove count >= 1.0
  prove 1.0 <= 1.0 + 1.0 / count <= 2.0
  prove 1.0 <= (1.0 + 1.0 / count).sqrt() <= 1.5
  StartingMargin { base, spread: deviations * (1.0 + 1.0 / count).sqrt() }
}

// Above about 1e30, a square root is less than the rounding in an average. The last term keeps a
// flat frame from raising an alarm there, and is too small to matter for any real count.
pub fn StartingMargin.above(self, background: F64) -> F64 {
  claim identical(result, starting_margin(self, background))
  claim if background >= 0.0 { result >= 1.0 }

  @base + @spread * background.sqrt() + background * 1e-9
}

// A rate of a half or more would put the threshold under the background, so it's undershot.
fn normal_deviations(rate: F64) -> Deviations {
  var low: Deviations = 1e-6, high: Deviations = 40.0
  for _ in 0..50 {
    middle = 0.5 * (low + high)
    prove 2e-6 <= low + high <= 80.0
    if 0.5 * (middle / (2.0).sqrt()).erfc() > rate { low = middle } else { high = middle }
  }

  high
}
