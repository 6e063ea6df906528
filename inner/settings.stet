// What a user chooses for a detector, and what follows from it before any frame is seen.
import ./clutter { Clutter }
import ./curve { Edges }
import ./layout { Axis, Layout, max_cells }
import ./multiplier { Edge, Multiplier }
import ./neighborhood { Method }
import ./poisson
import ./rank
import ./scale { Scale }
import ./sweeps
import ./single_sweep

// What a reading is when there's nothing there. With `power`, it's the mean of that many
// independent sweeps, each exponentially distributed. The number needn't be whole, since sweeps may
// overlap. With `counts`, it's a number of independent random events.
pub type Noise = power(F64) | counts

const most_sweeps = 10_000.0

// Start from `Settings.line` or `Settings.grid`.
pub data Settings {
  rows: Axis,
  columns: Axis,

  // The share of cells that may raise an alarm when there's nothing there.
  false_alarm_rate: F64,
  noise: Noise = :power(1.0),
  method: Method = :average,

  // With none, a cell's threshold doesn't depend on its past readings.
  clutter: Clutter? = Clutter {},

  // The least that a cell's mean reading is taken to be. Without one, any power at all raises an
  // alarm where the background is 0. Counts don't need one.
  noise_floor: F64 = 0.0,

  // A multiplier to carry on from, such as an earlier detector's. With none, it starts at the one
  // that suits the noise. For counts that's 2, which is also the least that it may be.
  first_multiplier: Multiplier? = none,
}

pub fn Settings.line(cells: Size, false_alarm_rate: F64) -> Settings {
  Settings {
    rows: Axis { cells: 1, guard: 0, training: 0 },
    columns: Axis { cells, guard: 2, training: 16 },
    false_alarm_rate,
  }
}

pub fn Settings.grid(rows: Size, columns: Size, false_alarm_rate: F64) -> Settings {
  Settings {
    rows: Axis { cells: rows, guard: 2, training: 4 },
    columns: Axis { cells: columns, guard: 2, training: 4 },
    false_alarm_rate,
  }
}

pub type BadSettings =
  | no_cells
  | too_many_cells
  | no_training_cells(Int)
  | rate_out_of_range
  | rate_too_low
  | bad_quantile
  | bad_clutter
  | bad_noise_floor
  | bad_sweeps
  | ranked_counts
  | first_multiplier_too_low

pub BadSettings is Shown {
  fn text(self) -> Text {
    match self {
      :no_cells => "a frame needs at least one row and one column"
      :too_many_cells => "the frame has more cells than a list can hold"
      :no_training_cells(cell) => "cell {cell} has no training cells outside its guard area"
      :rate_out_of_range => "the false alarm rate has to be above 0 and below 1"
      :rate_too_low => "the false alarm rate needs a multiplier above {multiplier.greatest}"
      :bad_quantile => "the quantile has to be above 0, and at most 1"
      :bad_clutter => "the clutter's persistence and memory have to be at least 1 frame"
      :bad_noise_floor => "the noise floor has to be finite, and not negative"
      :bad_sweeps => "the number of sweeps has to be from 1 to {most_sweeps}"
      :ranked_counts => "counts can't be ranked, since sparse ones mostly tie at 0"
      :first_multiplier_too_low =>
        "with counts, the first multiplier has to be at least {poisson.least_multiplier}"
    }
  }
}

// The frame's layout, the multiplier that a detector starts with, and each cell's edge adjustment.
pub data Start {
  layout: Layout,
  multiplier: Multiplier,
  edges: Edges,

  // This is empty unless the detector ranks, and has clutter or a floor to scale.
  scales: List<Scale>,
}

// Checks the settings, and works out the thresholds that would suit textbook noise.
pub fn start(settings: Settings) -> Start fails BadSettings {
  claim if succeeds {
    result.layout.rows == settings.rows
      and result.layout.columns == settings.columns
      and result.layout.trains_every_cell()
      and result.edges.size() == result.layout.cell_count()
      and 0.0 < settings.false_alarm_rate < 1.0
      and settings.noise_floor >= 0.0
      and if settings.clutter is some(rule) { rule.memory > 0 }
  }

  claim if succeeds { are_edges(result.edges, result.layout, settings) }
  claim if succeeds { equal_edges_scale_alike(result.scales, result.edges) }

  claim if succeeds and settings.first_multiplier is some(first) {
    identical(result.multiplier, first)
  }

  claim if succeeds and settings.noise is :counts {
    settings.method is :average and result.multiplier >= 2.0
  }

  claim if succeeds and settings.noise is :counts and settings.first_multiplier is none {
    result.multiplier == 2.0
  }

  claim if succeeds {
    is_scaled =
      settings.method is :ranked(_) and (settings.clutter is not none or settings.noise_floor > 0.0)
    result.scales.size == (if is_scaled { result.edges.size() } else { 0 })
      and every scale in result.scales {
        scale.swing == 0.0 and scale.last == 0.0 and scale.highs.are_blank()
      }
  }

  Settings { rows, columns, false_alarm_rate, method, clutter, noise_floor, .. } = settings
  if rows.cells == 0 or columns.cells == 0 { fail :no_cells }
  if rows.cells > max_cells / columns.cells { fail :too_many_cells }
  if not (0.0 < false_alarm_rate < 1.0) { fail :rate_out_of_range }
  if method is :ranked(quantile) and not (0.0 < quantile <= 1.0) { fail :bad_quantile }
  if clutter is some(rule) and (rule.persistence == 0 or rule.memory == 0) { fail :bad_clutter }
  if not (noise_floor >= 0.0 and noise_floor.is_finite()) { fail :bad_noise_floor }
  match settings.noise {
    :power(sweep_count) => if not (1.0 <= sweep_count <= most_sweeps) { fail :bad_sweeps }
    :counts => {
      if method is :ranked(_) { fail :ranked_counts }
      if settings.first_multiplier is some(first) and first < poisson.least_multiplier {
        fail :first_multiplier_too_low
      }
    }
  }

  layout = Layout { rows, columns }
  :power(sweep_count) = settings.noise else return Start {
    layout,
    multiplier: settings.first_multiplier else poisson.least_multiplier,
    edges: :counts(poisson.margins(training_counts(layout), false_alarm_rate)),
    scales: [],
  }

  textbook = Textbook { sweeps: sweep_count, method, rate: false_alarm_rate }
  (in_middle, edges, most) = textbook_thresholds(layout, textbook)
  var scales = List<Scale>()
  if method is :ranked(_) and (clutter is not none or noise_floor > 0.0) {
    for_mean = max(Textbook { ..textbook, method: :average }.exact(most), multiplier.least)
    scales = edges.map(edge => Scale.new(for_mean, edge, sweep_count))
  }

  Start {
    layout,
    multiplier: settings.first_multiplier else in_middle,
    edges: :power(edges),
    scales,
  }
}

// What a textbook multiplier depends on, apart from the number of training cells.
data Textbook { sweeps: F64, method: Method, rate: F64 }

// Returns the multiplier for the cells that have the most training cells, each cell's edge
// adjustment, and how many training cells that is.
fn textbook_thresholds(layout: Layout, textbook: Textbook) -> (Multiplier, List<Edge>, Size)
    fails BadSettings {
  claim if succeeds {
    layout.trains_every_cell() and result.1.size == layout.cell_count()
  }

  claim if succeeds { are_power_edges(result.1, layout, textbook) }

  counts = training_counts(layout)
  most = counts.max() else never
  in_middle = textbook.multiplier(most) else fail :rate_too_low

  // Many cells have the same count, and a ranked multiplier is slow to work out.
  var by_count = List<Edge?>.filled(most + 1, none), edges = List<Edge>()
  for cell, count in counts {
    invariant edges.size == cell and by_count.size == most + 1

    // Each edge so far is right for its cell, and each that's kept is right for its count.
    invariant every at, known in edges { is_edge(known, textbook, counts[at], most) }

    invariant every at, entry in by_count {
      if entry is some(known) { is_edge(known, textbook, at, most) }
    }

    edge = by_count[count] else {
      at_edge = textbook.multiplier(count) else fail :rate_too_low
      Edge.new(at_edge, in_middle)
    }

    by_count[count] = edge
    edges.push(edge)
  }

  (in_middle, edges, most)
}

// The edges are for the kind of noise that was chosen.
pub spec fn are_edges(all: Edges, layout: Layout, settings: Settings) -> Bool {
  (method, rate) = (settings.method, settings.false_alarm_rate)
  match settings.noise {
    :power(sweep_count) => {
      textbook = Textbook { sweeps: sweep_count, method, rate }
      all is :power(edges) and are_power_edges(edges, layout, textbook)
    }
    :counts =>
      all is :counts(margins) and poisson.are_margins(margins, layout.training_areas(), rate)
  }
}

// Cells with the same edge scale the floor alike.
pub spec fn equal_edges_scale_alike(scales: [Scale], all: Edges) -> Bool {
  :power(edges) = all else return true
  every a in 0..min(scales.size, edges.size) {
    every b in 0..min(scales.size, edges.size) {
      if identical(edges[a], edges[b]) { identical(scales[a].down, scales[b].down) }
    }
  }
}

// Each cell's edge follows from its own number of training cells, and the most that any cell has.
spec fn are_power_edges(edges: [Edge], layout: Layout, textbook: Textbook) -> Bool {
  counts = layout.training_areas()
  edges.size == counts.size
    and counts.max() is some(most)
    and every cell, edge in edges { is_edge(edge, textbook, counts[cell], most) }
}

spec fn is_edge(edge: Edge, textbook: Textbook, count: Int, most: Int) -> Bool {
  0 < count <= most <= max_cells
    and textbook.multiplier(count) is some(at_edge)
    and textbook.multiplier(most) is some(in_middle)
    and identical(edge.margin, at_edge - 1.0)
    and identical(edge.factor, edge.margin / (in_middle - 1.0))
}

fn training_counts(layout: Layout) -> List<Size> fails BadSettings {
  claim if succeeds {
    result.size == layout.cell_count() and layout.trains_every_cell()
  }

  claim if succeeds { result == layout.training_areas() }
  claim if succeeds {
    every count in result { 0 < count < result.size }
  }

  width = layout.columns.cells
  counts =
    List.filled_by(layout.cell_count(), cell => layout.training_count(cell / width, cell % width))
  if counts.find(0) is some(cell) { fail :no_training_cells(cell) }
  counts
}

// Returns none if the rate needs more than the greatest multiplier.
fn Textbook.multiplier(self, count: Size) -> Multiplier? {
  require count > 0

  // A very high rate would put the threshold under the background. A lower rate is tolerable too.
  Multiplier.of(max(@exact(count), multiplier.least))
}

fn Textbook.exact(self, count: Size) -> F64 {
  require count > 0

  match @method {
    :average if @sweeps == 1.0 => single_sweep.average_multiplier(count, @rate)
    :average => sweeps.average_multiplier(@sweeps, count, @rate)
    :ranked(quantile) if @sweeps == 1.0 =>
      single_sweep.ranked_multiplier(count, rank.rank_of(quantile, count), @rate)
    :ranked(quantile) =>
      sweeps.ranked_multiplier(@sweeps, count, rank.rank_of(quantile, count), @rate)
  }
}
