// Small frames for tests, and a plain version of the rule for which cells train an estimate.
import random
import ./layout { Axis, Layout }

pub type Length = Int where 1 <= it <= 9
pub type Width = Int where 0 <= it <= 4
pub type Percent = Int where 1 <= it <= 100

pub data SmallAxis { cells: Length, guard: Width, training: Width, wraps: Bool }

pub fn SmallAxis.axis(self) -> Axis {
  Axis { cells: @cells, guard: @guard, training: @training, wraps: @wraps }
}

pub fn small_layout(rows: SmallAxis, columns: SmallAxis) -> Layout {
  Layout { rows: rows.axis(), columns: columns.axis() }
}

// Whole numbers, so that there are ties, and sums are exact in any order.
pub fn whole_readings(count: Size, seed: Int) -> List<F64> {
  var rng = random.new(seed)
  List.filled_by(count, _ => F64(rng.below(20)))
}

// On an axis that wraps, this is the shorter way around.
pub fn steps_between(axis: Axis, a: Int, b: Int) -> Int {
  if not axis.wraps { return (a - b).abs() }
  min((a - b).floor_mod(axis.cells), (b - a).floor_mod(axis.cells))
}

// Looks at every cell of the frame, and keeps those in the window but outside the guard area.
pub fn training_readings(layout: Layout, frame: [F64], cell: Int) -> List<F64> {
  Layout { rows, columns } = layout
  var readings = List<F64>()
  for other, reading in frame {
    down = steps_between(rows, other / columns.cells, cell / columns.cells)
    across = steps_between(columns, other % columns.cells, cell % columns.cells)
    is_near = down <= rows.guard + rows.training and across <= columns.guard + columns.training
    if is_near and (down > rows.guard or across > columns.guard) { readings.push(reading) }
  }

  readings
}
