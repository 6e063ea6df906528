// Estimates each cell's background from the cells around it.
import ./average
import ./layout { Layout, train_alike }
import ./rank

// How a cell's training cells become an estimate. Their `average` is the most sensitive in even
// noise. `ranked` takes a quantile of them, such as 0.75, so that a strong peak or two among them
// don't hide a weak one.
pub type Method = average | ranked(F64)

pub fn estimates(layout: Layout, method: Method, frame: [F64]) -> List<F64> {
  require frame.size == layout.cell_count()
  proved require layout.trains_every_cell()
  claim result.size == frame.size

  match method {
    :average if layout.wraps() => average.estimates(layout, frame)
    :average => average.estimates(layout.cut_open(), frame)
    :ranked(quantile) if layout.wraps() => rank.estimates(layout, frame, quantile)
    :ranked(quantile) => rank.estimates(layout.cut_open(), frame, quantile)
  }
}

// An estimate follows from the cell's training cells, and from nothing else.
pub proof fn same_estimate(
  layout: Layout,
  method: Method,
  a: [F64],
  b: [F64],
  in_a: Int,
  in_b: Int,
) {
  require a.size == layout.cell_count(), b.size == a.size, layout.trains_every_cell()
  require 0 <= in_a < a.size, 0 <= in_b < b.size
  require train_alike(layout, layout.spot(a, in_a), layout.spot(b, in_b))
  claim identical(estimates(layout, method, a)[in_a], estimates(layout, method, b)[in_b])

  (one, other) = (layout.spot(a, in_a), layout.spot(b, in_b))
  prove layout.training_area(one.row, one.column) == layout.training_area(other.row, other.column)
  average.same_sum(layout, one, other)
  rank.same_keys(layout, one, other)
}
