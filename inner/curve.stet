// How a background becomes a threshold, for each kind of noise.
part proofs/curve

import ./multiplier { Edge, Multiplier }
import ./poisson { StartingMargin }

// What each cell's threshold needs, for its number of training cells.
pub type Edges = power(List<Edge>) | counts(List<StartingMargin>)

pub fn Edges.size(self) -> Size {
  match self {
    :power(edges) => edges.size
    :counts(margins) => margins.size
  }
}

// One cell's threshold, as a function of its background.
pub type Curve = power(Multiplier, Edge) | counts(Multiplier, StartingMargin)

pub inline fn Edges.curve(self, cell: Size, at: Multiplier) -> Curve {
  require cell < @size()
  claim if self is :power(edges) { identical(result, Curve.power(at, edges[cell])) }
  claim if self is :counts(margins) { identical(result, Curve.counts(at, margins[cell])) }

  match self {
    :power(edges) => :power(at, edges[cell])
    :counts(margins) => :counts(at, margins[cell])
  }
}

pub inline fn Curve.threshold(self, background: F64) -> F64 {
  claim identical(result, @by_rule(background))
  claim if background >= 0.0 { result >= background }
  claim if background.is_nan() { result.is_nan() }
  claim if self is :counts(at, _) and at >= 2.0 { not (result < 1.0) }

  match self {
    :power(at, edge) => multiplier.threshold(background, at, edge)
    :counts(at, margin) => background + (at - 1.0) * margin.above(background)
  }
}
