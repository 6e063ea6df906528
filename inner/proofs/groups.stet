// What holds while a group grows.
part of groups

// Cells that touch a member can join a connected group.
proof fn stays_connected(layout: Layout, was: [Size], now: [Size], member: Size) {
  require is_connected(layout, was), was.has(member)
  require every cell in was { now.has(cell) }
  require every cell in now { was.has(cell) or touch(layout, member, cell) }
  claim is_connected(layout, now)
}

spec fn is_finished(layout: Layout, group: [Size], ungrouped: [Bool]) -> Bool {
  every cell in group { has_none_left(layout, cell, ungrouped) }
}

// No ungrouped cell touches this one.
spec fn has_none_left(layout: Layout, cell: Int, ungrouped: [Bool]) -> Bool {
  every other, is_left in ungrouped {
    if touch(layout, cell, other) { not is_left }
  }
}

// The same, for the cells that come before the positions `down` and `across`.
spec fn has_none_before(
  layout: Layout,
  cell: Int,
  ungrouped: [Bool],
  down: Int,
  across: Int,
) -> Bool {
  width = layout.columns.cells
  every other, is_left in ungrouped {
    row = position_from(layout.rows, cell / width, other / width)
    column = position_from(layout.columns, cell % width, other % width)
    if touch(layout, cell, other) and (row < down or row == down and column < across) {
      not is_left
    }
  }
}

// The position at which `other` is met, going the shorter way around from `at`.
spec fn position_from(axis: Axis, at: Int, other: Int) -> Int {
  if axis.wraps and other - at > axis.cells / 2 { return other - axis.cells }
  if axis.wraps and at - other > (axis.cells - 1) / 2 { other + axis.cells } else { other }
}

// Cells have gone from the ungrouped ones into the group, and none was lost or made up.
spec fn only_moved(was_left: [Bool], was_in: [Size], left: [Bool], group: [Size]) -> Bool {
  left.size == was_left.size
    and group.size + left.count(is_left => is_left)
      == was_in.size + was_left.count(is_left => is_left)
    and (every cell: Int { flag(left, cell) <= flag(was_left, cell) })
    and every cell: Int {
      times_in(group, cell) + flag(left, cell) == times_in(was_in, cell) + flag(was_left, cell)
    }
}
