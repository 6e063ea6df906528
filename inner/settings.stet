// What a user chooses for a detector, and what follows from it before any frame is seen.
import ./clutter { Clutter }
import ./layout { Axis, Layout }
import ./multiplier { Multiplier }
import ./neighborhood { Method }
import ./rank
import ./theory

// Start from `Settings.line` or `Settings.grid`.
pub data Settings {
  rows: Axis,
  columns: Axis,

  // The share of cells that may raise an alarm when there's nothing there.
  false_alarm_rate: F64,
  method: Method = :average,

  // With none, a cell's threshold doesn't depend on its past readings.
  clutter: Clutter? = Clutter {},

  // The least that a background is taken to be. Without one, any reading at all raises an alarm
  // where the background is 0, so set it to 1 for counts.
  noise_floor: F64 = 0.0,

  // A multiplier to carry on from, such as an earlier detector's. With none, it starts at the one
  // that suits noise whose power is exponentially distributed.
  first_multiplier: Multiplier? = none,
}

pub fn Settings.line(cells: Size, false_alarm_rate: F64) -> Settings {
  Settings {
    rows: Axis { cells: 1, guard: 0, training: 0 },
    columns: Axis { cells, guard: 2, training: 16 },
    false_alarm_rate,
  }
}

pub fn Settings.grid(rows: Size, columns: Size, false_alarm_rate: F64) -> Settings {
  Settings {
    rows: Axis { cells: rows, guard: 2, training: 4 },
    columns: Axis { cells: columns, guard: 2, training: 4 },
    false_alarm_rate,
  }
}

pub type BadSettings =
  | no_cells
  | too_many_cells
  | no_training_cells(Int)
  | rate_out_of_range
  | rate_too_low
  | bad_quantile
  | bad_clutter
  | bad_noise_floor

pub BadSettings is Shown {
  fn text(self) -> Text {
    match self {
      :no_cells => "a frame needs at least one row and one column"
      :too_many_cells => "the frame has more cells than a list can hold"
      :no_training_cells(cell) => "cell {cell} has no training cells outside its guard area"
      :rate_out_of_range => "the false alarm rate has to be above 0 and below 1"
      :rate_too_low => "the false alarm rate needs a multiplier above {multiplier.greatest}"
      :bad_quantile => "the quantile has to be above 0, and at most 1"
      :bad_clutter => "the clutter's persistence and memory have to be at least 1 frame"
      :bad_noise_floor => "the noise floor has to be finite, and not negative"
    }
  }
}

pub fn layout_of(settings: Settings) -> Layout {
  Layout { rows: settings.rows, columns: settings.columns }
}

// The multiplier that a detector starts with, and each cell's edge factor.
pub data Start { multiplier: Multiplier, edge_factors: List<F64> }

// Checks the settings, and works out the thresholds that would suit textbook noise.
pub fn start(settings: Settings) -> Start fails BadSettings {
  Settings { rows, columns, false_alarm_rate, method, clutter, noise_floor, .. } = settings
  if rows.cells == 0 or columns.cells == 0 { fail :no_cells }
  if rows.cells > (1 << 48) / columns.cells { fail :too_many_cells }
  if not (0.0 < false_alarm_rate < 1.0) { fail :rate_out_of_range }
  if method is :ranked(quantile) and not (0.0 < quantile <= 1.0) { fail :bad_quantile }
  if clutter is some(rule) and (rule.persistence == 0 or rule.memory == 0) { fail :bad_clutter }
  if not (noise_floor >= 0.0 and noise_floor.is_finite()) { fail :bad_noise_floor }

  counts = training_counts(layout_of(settings))
  if counts.find(0) is some(cell) { fail :no_training_cells(cell) }

  var by_count = Map<Int, Multiplier>()
  for count in Set.of(counts) { by_count[count] = settings.textbook_multiplier(count) }

  in_middle = settings.textbook_multiplier(counts.max() else panic("a frame has cells"))
  edge_factors = counts.map(count => {
    at_edge = by_count.get(count) else panic("every count has a multiplier")
    multiplier.edge_factor(at_edge, in_middle)
  })

  Start { multiplier: settings.first_multiplier else in_middle, edge_factors }
}

fn training_counts(layout: Layout) -> List<Int> {
  width = layout.columns.cells
  List.filled_by(layout.cell_count(), cell => layout.training_count(cell / width, cell % width))
}

fn Settings.textbook_multiplier(self, count: Int) -> Multiplier fails BadSettings {
  rate = @false_alarm_rate
  exact = match @method {
    :average => theory.average_multiplier(count, rate)
    :ranked(quantile) => theory.ranked_multiplier(count, rank.rank_of(quantile, count), rate)
  }

  // A very high rate would put the threshold under the background. A lower rate is tolerable too.
  Multiplier.of(max(exact, multiplier.least)) else fail :rate_too_low
}
