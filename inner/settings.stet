// What a user chooses for a detector, and which choices are refused.
import ./clutter { Clutter }
import ./layout { Axis, max_cells }
import ./multiplier { Multiplier }
import ./neighborhood { Method }
import ./poisson

// What a reading is when there's nothing there. With `power`, it's the mean of that many
// independent sweeps, each exponentially distributed. The number needn't be whole, since sweeps may
// overlap. With `counts`, it's a number of independent random events.
pub type Noise = power(F64) | counts

const most_sweeps = 10_000.0

// Start from `Settings.line` or `Settings.grid`.
pub data Settings {
  rows: Axis,
  columns: Axis,

  // The share of cells that may raise an alarm when there's nothing there.
  false_alarm_rate: F64,
  noise: Noise = :power(1.0),
  method: Method = :average,

  // With none, a cell's threshold doesn't depend on its past readings.
  clutter: Clutter? = Clutter {},

  // The least that a cell's mean reading is taken to be. Without one, any power at all raises an
  // alarm where the background is 0. Counts don't need one.
  noise_floor: F64 = 0.0,

  // A multiplier to carry on from, such as an earlier detector's. With none, it starts at the one
  // that suits the noise. For counts that's 2, which is also the least that it may be.
  first_multiplier: Multiplier? = none,
}

pub fn Settings.line(cells: Size, false_alarm_rate: F64) -> Settings {
  Settings {
    rows: Axis { cells: 1, guard: 0, training: 0 },
    columns: Axis { cells, guard: 2, training: 16 },
    false_alarm_rate,
  }
}

pub fn Settings.grid(rows: Size, columns: Size, false_alarm_rate: F64) -> Settings {
  Settings {
    rows: Axis { cells: rows, guard: 2, training: 4 },
    columns: Axis { cells: columns, guard: 2, training: 4 },
    false_alarm_rate,
  }
}

pub type BadSettings =
  | no_cells
  | too_many_cells
  | no_training_cells(Int)
  | rate_out_of_range
  | rate_too_low
  | bad_quantile
  | bad_clutter
  | bad_noise_floor
  | bad_sweeps
  | ranked_counts
  | first_multiplier_too_low

pub BadSettings is Shown {
  fn text(self) -> Text {
    match self {
      :no_cells => "a frame needs at least one row and one column"
      :too_many_cells => "the frame has more cells than a list can hold"
      :no_training_cells(cell) => "cell {cell} has no training cells outside its guard area"
      :rate_out_of_range => "the false alarm rate has to be above 0 and below 1"
      :rate_too_low => "the false alarm rate needs a multiplier above {multiplier.greatest}"
      :bad_quantile => "the quantile has to be above 0, and at most 1"
      :bad_clutter => "the clutter's persistence and memory have to be at least 1 frame"
      :bad_noise_floor => "the noise floor has to be finite, and not negative"
      :bad_sweeps => "the number of sweeps has to be from 1 to {most_sweeps}"
      :ranked_counts => "counts can't be ranked, since sparse ones mostly tie at 0"
      :first_multiplier_too_low =>
        "with counts, the first multiplier has to be at least {poisson.least_multiplier}"
    }
  }
}

// Refuses the first setting that's out of range. Only calibrating shows whether every cell has
// training cells, and whether the rate can be reached.
pub fn check(settings: Settings) fails BadSettings {
  claim if succeeds { are_in_range(settings) }

  Settings { rows, columns, false_alarm_rate, method, clutter, noise_floor, .. } = settings
  if rows.cells == 0 or columns.cells == 0 { fail :no_cells }
  if rows.cells > max_cells / columns.cells { fail :too_many_cells }
  if not (0.0 < false_alarm_rate < 1.0) { fail :rate_out_of_range }
  if method is :ranked(quantile) and not (0.0 < quantile <= 1.0) { fail :bad_quantile }
  if clutter is some(rule) and (rule.persistence == 0 or rule.memory == 0) { fail :bad_clutter }
  if not (noise_floor >= 0.0 and noise_floor.is_finite()) { fail :bad_noise_floor }
  match settings.noise {
    :power(sweep_count) => if not (1.0 <= sweep_count <= most_sweeps) { fail :bad_sweeps }
    :counts => {
      if method is :ranked(_) { fail :ranked_counts }
      if settings.first_multiplier is some(first) and first < poisson.least_multiplier {
        fail :first_multiplier_too_low
      }
    }
  }
}

// What the rest of the package needs to know of settings that were accepted.
pub spec fn are_in_range(settings: Settings) -> Bool {
  settings.rows.cells > 0
    and settings.columns.cells > 0
    and settings.rows.cells * settings.columns.cells <= max_cells
    and 0.0 < settings.false_alarm_rate < 1.0
    and settings.noise_floor >= 0.0
    and (if settings.clutter is some(rule) { rule.memory > 0 })
    and match settings.noise {
      :power(sweep_count) => sweep_count >= 1.0
      :counts => settings.method is :average
        and if settings.first_multiplier is some(first) { first >= 2.0 }
    }
}
