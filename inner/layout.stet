// The shape of a frame, and which cells surround each of its cells.
//
// A cell's window is a rectangle around it, cut off at the frame's edges. The middle of the window
// is the guard area, which is skipped. The rest are the cell's training cells.

// One direction of a frame. Going outward from a cell either way, `guard` cells are skipped, and
// the next `training` cells are used to estimate its background.
pub data Axis { cells: Size, guard: Size, training: Size }

// The positions from `start` up to, but not including, `end`.
pub data Span { start: Int, end: Int }

pub fn Span.size(self) -> Int { @end - @start }

pub fn Span.has(self, at: Int) -> Bool { @start <= at < @end }

// The positions within `distance` of `at`.
internal fn Axis.around(self, at: Int, distance: Int) -> Span {
  Span { start: max(at - distance, 0), end: min(at + distance + 1, @cells) }
}

internal fn Axis.guarded(self, at: Int) -> Span { @around(at, @guard) }

internal fn Axis.window(self, at: Int) -> Span { @around(at, @guard + @training) }

// A frame is stored a row at a time. A line is a grid with one row.
pub data Layout { rows: Axis, columns: Axis }

pub fn Layout.cell_count(self) -> Int { @rows.cells * @columns.cells }

// Returns one row of a frame.
pub fn Layout.row_of<T: Any>(self, frame: [T], row: Int) -> [T] {
  frame[row * @columns.cells..(row + 1) * @columns.cells]
}

pub fn Layout.training_count(self, row: Int, column: Int) -> Int {
  @rows.window(row).size() * @columns.window(column).size()
    - @rows.guarded(row).size() * @columns.guarded(column).size()
}

// Two frames are the same, apart from one cell and its guard area.
pub spec fn differ_only_near(layout: Layout, a: [F64], b: [F64], row: Int, column: Int) -> Bool {
  width = layout.columns.cells
  a.size == b.size and every r in 0..layout.rows.cells {
    every c in 0..width {
      if (r - row).abs() > layout.rows.guard or (c - column).abs() > layout.columns.guard {
        identical(reading_at(width, a, r, c), reading_at(width, b, r, c))
      }
    }
  }
}

pub spec fn reading_at(width: Int, frame: [F64], row: Int, column: Int) -> F64 {
  at = row * width + column
  if 0 <= at < frame.size { frame[at] } else { 0.0 }
}
