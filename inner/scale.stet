// Turns a cell's clutter, which is a mean, into a background for a detector that ranks.
//
// That detector's multiplier suits its quantile, so it's too great for a mean if the quantile is
// low. The mean is scaled until its threshold is about what an averaging detector would give it.
import ./multiplier { Edge }

// `for_mean` is an averaging detector's textbook multiplier, and `ratio` is that of the cell's
// threshold to its background.
pub fn factor(for_mean: F64, edge: Edge, ratio: F64) -> F64 {
  in_textbook = for_mean / (1.0 + edge.margin)
  if in_textbook >= 1.0 { return 1.0 }

  // A ratio that's less than the textbook's is for steadier noise, whose quantiles are nearer its
  // mean. This curve reaches 1 when the ratio does, and keeps the threshold above the mean all the
  // way, so steady clutter isn't reported forever.
  share = min((ratio - 1.0) / edge.margin, 1.0)
  1.0 / (1.0 + (1.0 / in_textbook - 1.0) * share)
}
