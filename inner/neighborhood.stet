// Estimates each cell's background from the cells around it.
import ./average
import ./layout { Layout }
import ./rank

// How a cell's training cells become an estimate. Their `average` is the most sensitive in even
// noise. `ranked` takes a quantile of them, such as 0.75, so that a strong peak or two among them
// don't hide a weak one.
pub type Method = average | ranked(F64)

pub fn estimates(layout: Layout, method: Method, frame: [F64]) -> List<F64> {
  require frame.size == layout.cell_count()
  proved require layout.trains_every_cell()
  claim result.size == frame.size

  match method {
    :average if layout.wraps() => average.estimates(layout, frame)
    :average => average.estimates(layout.cut_open(), frame)
    :ranked(quantile) if layout.wraps() => rank.estimates(layout, frame, quantile)
    :ranked(quantile) => rank.estimates(layout.cut_open(), frame, quantile)
  }
}
