// What follows from the settings before any frame is seen: how to give every cell the chosen rate
// in textbook noise.
import ./curve { Edges }
import ./layout { Layout, max_cells }
import ./multiplier { Edge, Multiplier }
import ./neighborhood { Method }
import ./poisson
import ./rank
import ./scale { Scale }
import ./settings { BadSettings, Settings, are_in_range }
import ./single_sweep
import ./sweeps

pub data Calibration {
  // This suits the cells that have the most training cells, and `edges` adjusts it for the others.
  multiplier: Multiplier,
  edges: Edges,

  // Only a detector that ranks has these, and only if it has clutter or a floor to scale.
  scales: List<Scale>? = none,
}

pub fn Calibration.new(layout: Layout, chosen: Settings) -> Calibration fails BadSettings {
  proved require are_in_range(chosen)
  claim if succeeds {
    layout.trains_every_cell() and result.edges.size() == layout.cell_count()
  }

  claim if succeeds { are_edges(result.edges, layout, chosen) }
  claim if succeeds { are_scales(result.scales, result.edges, chosen) }
  claim if succeeds and chosen.noise is :counts { result.multiplier == 2.0 }

  counts = training_counts(layout)
  match chosen.noise {
    :power(sweep_count) => for_power(chosen, sweep_count, counts)
    :counts => Calibration {
      multiplier: poisson.least_multiplier,
      edges: :counts(poisson.margins(counts, chosen.false_alarm_rate)),
    }
  }
}

fn training_counts(layout: Layout) -> List<Size> fails BadSettings {
  claim if succeeds {
    result.size == layout.cell_count() and layout.trains_every_cell()
  }

  claim if succeeds { result == layout.training_areas() }
  claim if succeeds {
    every count in result { 0 < count < result.size }
  }

  width = layout.columns.cells
  counts =
    List.filled_by(layout.cell_count(), cell => layout.training_count(cell / width, cell % width))
  if counts.find(0) is some(cell) { fail :no_training_cells(cell) }
  counts
}

fn for_power(chosen: Settings, sweep_count: F64, counts: [Size]) -> Calibration fails BadSettings {
  require sweep_count >= 1.0, counts.size > 0
  proved require every count in counts { 0 < count < counts.size }

  textbook = Textbook { sweeps: sweep_count, method: chosen.method, rate: chosen.false_alarm_rate }
  most = counts.max() else never
  in_middle = textbook.multiplier(most) else fail :rate_too_low
  edges = textbook.edges(counts, most, in_middle)

  var scales: List<Scale>? = none
  if chosen.method is :ranked(_) and (chosen.clutter is not none or chosen.noise_floor > 0.0) {
    for_mean = max(Textbook { ..textbook, method: :average }.exact(most), multiplier.least)
    scales = edges.map(edge => Scale.new(for_mean, edge, sweep_count))
  }

  Calibration { multiplier: in_middle, edges: :power(edges), scales }
}

// What a textbook multiplier depends on, apart from the number of training cells.
data Textbook { sweeps: F64, method: Method, rate: F64 }

// Each cell's edge adjustment, given its number of training cells. `in_middle` is the multiplier
// for `most` of them.
fn Textbook.edges(self, counts: [Size], most: Size, in_middle: Multiplier) -> List<Edge>
    fails BadSettings {
  require 0 < most < counts.size
  proved require every count in counts { 0 < count <= most }
  proved require @multiplier(most) is some(expected) and identical(in_middle, expected)
  claim if succeeds {
    result.size == counts.size
      and every cell, edge in result { is_edge(edge, self, counts[cell], most) }
  }

  // Many cells have the same count, and a ranked multiplier is slow to work out.
  var by_count = List<Edge?>.filled(most + 1, none), edges = List<Edge>()
  for count in counts {
    // Each edge so far is right for its cell, and each that's kept is right for its count.
    invariant every at, known in edges { is_edge(known, self, counts[at], most) }

    invariant every at, entry in by_count {
      if entry is some(known) { is_edge(known, self, at, most) }
    }

    edge = by_count[count] else {
      at_edge = @multiplier(count) else fail :rate_too_low
      Edge.new(at_edge, in_middle)
    }

    by_count[count] = edge
    edges.push(edge)
  }

  edges
}

// Returns none if the rate needs more than the greatest multiplier.
fn Textbook.multiplier(self, count: Size) -> Multiplier? {
  require count > 0

  // A very high rate would put the threshold under the background. A lower rate is tolerable too.
  Multiplier.of(max(@exact(count), multiplier.least))
}

fn Textbook.exact(self, count: Size) -> F64 {
  require count > 0

  match @method {
    :average if @sweeps == 1.0 => single_sweep.average_multiplier(count, @rate)
    :average => sweeps.average_multiplier(@sweeps, count, @rate)
    :ranked(quantile) if @sweeps == 1.0 =>
      single_sweep.ranked_multiplier(count, rank.rank_of(quantile, count), @rate)
    :ranked(quantile) =>
      sweeps.ranked_multiplier(@sweeps, count, rank.rank_of(quantile, count), @rate)
  }
}

// The edges are for the kind of noise that was chosen.
pub spec fn are_edges(all: Edges, layout: Layout, chosen: Settings) -> Bool {
  (method, rate) = (chosen.method, chosen.false_alarm_rate)
  match chosen.noise {
    :power(sweep_count) => {
      textbook = Textbook { sweeps: sweep_count, method, rate }
      all is :power(edges) and are_power_edges(edges, layout, textbook)
    }
    :counts =>
      all is :counts(margins) and poisson.are_margins(margins, layout.training_areas(), rate)
  }
}

// Every cell has a scale if the detector ranks, and has clutter or a floor. Otherwise none has.
pub spec fn are_scales(all: List<Scale>?, edges: Edges, chosen: Settings) -> Bool {
  if chosen.method is :average or (chosen.clutter is none and chosen.noise_floor == 0.0) {
    return all is none
  }

  all is some(scales) and edges is :power(by_cell) and equal_edges_scale_alike(scales, by_cell)
}

spec fn equal_edges_scale_alike(scales: [Scale], edges: [Edge]) -> Bool {
  scales.size == edges.size and every a in 0..edges.size {
    every b in 0..edges.size {
      if identical(edges[a], edges[b]) { identical(scales[a], scales[b]) }
    }
  }
}

// Each cell's edge follows from its own number of training cells, and the most that any cell has.
spec fn are_power_edges(edges: [Edge], layout: Layout, textbook: Textbook) -> Bool {
  counts = layout.training_areas()
  edges.size == counts.size
    and counts.max() is some(most)
    and every cell, edge in edges { is_edge(edge, textbook, counts[cell], most) }
}

spec fn is_edge(edge: Edge, textbook: Textbook, count: Int, most: Int) -> Bool {
  0 < count <= most <= max_cells
    and textbook.multiplier(count) is some(at_edge)
    and textbook.multiplier(most) is some(in_middle)
    and identical(edge.margin, at_edge - 1.0)
    and identical(edge.factor, edge.margin / (in_middle - 1.0))
}
