// The shape of a frame, and which cells surround each of its cells.
//
// A cell's window is a rectangle around it, cut off at the frame's edges, or carried on across the
// seam of an axis that wraps. The middle of the window is the guard area, which is skipped. The
// rest are the cell's training cells.

// One direction of a frame. Going outward from a cell either way, `guard` cells are skipped, and
// the next `training` cells are used to estimate its background. If the axis `wraps`, it's a
// circle, and its last cell is next to its first.
pub data Axis { cells: Size, guard: Size, training: Size, wraps: Bool = false }

// A place along an axis. Where the axis wraps, positions carry on past both ends, so -1 is the last
// cell.
type Position = Int where -(1 << 57) <= it <= 1 << 57

// The positions from `start` up to, but not including, `end`.
pub data Span { start: Position, end: Position }

pub fn Span.size(self) -> Int { @end - @start }

pub fn Span.has(self, at: Int) -> Bool { @start <= at < @end }

// The positions within `distance` of `at`.
internal inline fn Axis.around(self, at: Size, distance: Int) -> Span {
  require at < @cells
  require 0 <= distance <= 1 << 57  // That's any two Sizes added together.
  claim result.size() == @count_near(at, distance)
  claim result.start == @start_near(at, distance) and result.end == @end_near(at, distance)
  claim result.start <= at < result.end and result.end - result.start <= @cells

  if @wraps {
    // Each side stops halfway around, so that no cell is met twice.
    Span { start: at - min(distance, (@cells - 1) / 2), end: at + min(distance, @cells / 2) + 1 }
  } else {
    Span { start: max(at - distance, 0), end: min(at + distance + 1, @cells) }
  }
}

// The cell at a position that's less than one turn past either end.
internal fn Axis.cell_at(self, position: Int) -> Size {
  require if @wraps { -@cells <= position < 2 * @cells } else { 0 <= position < @cells }
  claim result < @cells and result == @wound(position)

  if not @wraps or 0 <= position < @cells {
    position
  } else if position < 0 {
    position + @cells
  } else {
    position - @cells
  }
}

internal inline fn Axis.guarded(self, at: Size) -> Span {
  require at < @cells

  @around(at, @guard)
}

internal inline fn Axis.window(self, at: Size) -> Span {
  require at < @cells

  @around(at, @guard + @training)
}

// The positions that are in any cell's window.
internal inline fn Axis.reached(self) -> Span {
  require @cells > 0

  if @wraps {
    Span { start: @window(0).start, end: @window(@cells - 1).end }
  } else {
    Span { start: 0, end: @cells }
  }
}

// How far from its own cell a position in any window can be.
internal inline fn Axis.offsets(self) -> Span {
  require @cells > 0

  reach = min(@guard + @training, @cells)
  if @wraps { @window(0) } else { Span { start: -reach, end: reach + 1 } }
}

// The most items that a list can hold.
pub const max_cells = 1 << 48

// A frame is stored a row at a time. A line is a grid with one row.
pub data Layout { rows: Axis, columns: Axis }
  where rows.cells > 0 and columns.cells > 0 and rows.cells * columns.cells <= max_cells

pub fn Layout.cell_count(self) -> Int { @rows.cells * @columns.cells }

pub fn Layout.wraps(self) -> Bool { @rows.wraps or @columns.wraps }

// The same layout, with no wrapping. An inline function that's given this is compiled without the
// code for seams, so that frames which have none don't pay for it.
pub inline fn Layout.cut_open(self) -> Layout {
  claim if not @wraps() { result == self }

  Layout { rows: Axis { ..@rows, wraps: false }, columns: Axis { ..@columns, wraps: false } }
}

// Returns one row of a frame.
pub fn Layout.row_of<T: Any>(self, frame: [T], row: Int) -> [T] {
  require frame.size == @cell_count(), 0 <= row < @rows.cells

  frame[row * @columns.cells..(row + 1) * @columns.cells]
}

pub fn Layout.training_count(self, row: Int, column: Int) -> Size {
  require 0 <= row < @rows.cells, 0 <= column < @columns.cells
  claim result == @training_area(row, column) and result < @cell_count()

  (height, width) = (@rows.window(row).size(), @columns.window(column).size())
  (guard_height, guard_width) = (@rows.guarded(row).size(), @columns.guarded(column).size())
  @area_between(height, width, guard_height, guard_width)
}

// This is apart so that its `require` spares averaging a test for overflow at each cell.
fn Layout.area_between(
  self,
  height: Size,
  width: Size,
  guard_height: Size,
  guard_width: Size,
) -> Size {
  require guard_height <= height <= @rows.cells, guard_width <= width <= @columns.cells

  height * width - guard_height * guard_width
}

// The number of cells that are in a cell's window, and outside its guard area.
pub spec fn Layout.training_area(self, row: Int, column: Int) -> Int {
  Layout { rows, columns } = self
  rows.count_near(row, rows.guard + rows.training) * columns.count_near(
    column,
    columns.guard + columns.training,
  ) - rows.count_near(row, rows.guard) * columns.count_near(column, columns.guard)
}

// Counts a position, and those up to `distance` before it and after it.
spec fn Axis.count_near(self, at: Int, distance: Int) -> Int {
  if @wraps { return min(2 * distance + 1, @cells) }
  min(distance, at) + 1 + min(distance, @cells - 1 - at)
}

pub spec fn Layout.training_areas(self) -> [Int] {
  claim every area in result { 0 <= area <= max_cells }

  width = @columns.cells
  range_list(0, @rows.cells * width).map(cell => @training_area(cell / width, cell % width))
}

// Every cell has a training cell.
pub spec fn Layout.trains_every_cell(self) -> Bool {
  width = @columns.cells
  every cell in 0..@rows.cells * width { @training_area(cell / width, cell % width) > 0 }
}

// How many steps apart two cells are, which on a circle is the shorter way around.
pub spec fn Axis.distance(self, a: Int, b: Int) -> Int {
  if @wraps { min((a - b).abs(), @cells - (a - b).abs()) } else { (a - b).abs() }
}

// The first position within `distance` of `at`, and the one after the last.
pub spec fn Axis.start_near(self, at: Int, distance: Int) -> Int {
  at - min(distance, if @wraps { (@cells - 1) / 2 } else { at })
}

pub spec fn Axis.end_near(self, at: Int, distance: Int) -> Int {
  at + 1 + min(distance, if @wraps { @cells / 2 } else { @cells - 1 - at })
}

pub spec fn Axis.window_start(self, at: Int) -> Int { @start_near(at, @guard + @training) }

pub spec fn Axis.window_end(self, at: Int) -> Int { @end_near(at, @guard + @training) }

// The cell that a position stands for.
pub spec fn Axis.wound(self, position: Int) -> Int {
  if not @wraps { return position }
  if position < 0 {
    position + @cells
  } else if position >= @cells {
    position - @cells
  } else {
    position
  }
}

// Two frames are the same, apart from one cell and its guard area.
pub spec fn differ_only_near(layout: Layout, a: [F64], b: [F64], row: Int, column: Int) -> Bool {
  Layout { rows, columns } = layout
  a.size == b.size and every r in 0..rows.cells {
    every c in 0..columns.cells {
      if rows.distance(r, row) > rows.guard or columns.distance(c, column) > columns.guard {
        identical(reading_at(columns.cells, a, r, c), reading_at(columns.cells, b, r, c))
      }
    }
  }
}

// The second frame is the first, turned by some rows and columns along axes that wrap.
pub spec fn is_turned(layout: Layout, a: [F64], b: [F64], down: Int, across: Int) -> Bool {
  Layout { rows, columns } = layout
  rows.has_same_view(0, down) and columns.has_same_view(0, across) and every r in 0..rows.cells {
    every c in 0..columns.cells {
      identical(reading_at(columns.cells, a, r, c), layout.reading(b, r + down, c + across))
    }
  }
}

pub spec fn reading_at(width: Int, frame: [F64], row: Int, column: Int) -> F64 {
  at = row * width + column
  if 0 <= at < frame.size { frame[at] } else { 0.0 }
}

// The same, for positions that may be across a seam.
pub spec fn Layout.reading(self, frame: [F64], row: Int, column: Int) -> F64 {
  reading_at(@columns.cells, frame, @rows.wound(row), @columns.wound(column))
}

// One cell of one frame.
pub spec data Spot { frame: [F64], row: Int, column: Int }

pub spec fn Layout.spot(self, frame: [F64], cell: Int) -> Spot {
  Spot { frame, row: cell / @columns.cells, column: cell % @columns.cells }
}

// Two cells have windows of the same shape, and their training cells read the same.
pub spec fn train_alike(layout: Layout, a: Spot, b: Spot) -> Bool {
  Layout { rows, columns } = layout
  rows.has_same_view(a.row, b.row)
    and columns.has_same_view(a.column, b.column)
    and every r in rows.window_start(a.row)..rows.window_end(a.row) {
      every c in columns.window_start(a.column)..columns.window_end(a.column) {
        if (r - a.row).abs() > rows.guard or (c - a.column).abs() > columns.guard {
          identical(
            layout.reading(a.frame, r, c),
            layout.reading(b.frame, r - a.row + b.row, c - a.column + b.column),
          )
        }
      }
    }
}

spec fn Axis.has_same_view(self, a: Int, b: Int) -> Bool {
  0 <= a < @cells and 0 <= b < @cells and (@wraps or a == b)
}

pub proof fn guard_is_ignored(layout: Layout, a: [F64], b: [F64], row: Int, column: Int) {
  require 0 <= row < layout.rows.cells, 0 <= column < layout.columns.cells
  require differ_only_near(layout, a, b, row, column)
  claim train_alike(layout, Spot { frame: a, row, column }, Spot { frame: b, row, column })
}

pub proof fn turn_is_ignored(layout: Layout, a: Spot, b: Spot, down: Int, across: Int) {
  require 0 <= a.row < layout.rows.cells, 0 <= a.column < layout.columns.cells
  require is_turned(layout, a.frame, b.frame, down, across)
  require b.row == layout.rows.wound(a.row + down),
    b.column == layout.columns.wound(a.column + across)
  claim train_alike(layout, a, b)
}
