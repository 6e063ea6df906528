// What holds while a group grows.
part of groups

// Cells that touch a member can join a connected group.
proof fn stays_connected(width: Int, was: [Size], now: [Size], member: Size) {
  require is_connected(width, was), was.has(member)
  require every cell in was { now.has(cell) }
  require every cell in now { was.has(cell) or touch(width, member, cell) }
  claim is_connected(width, now)
}

spec fn is_finished(width: Int, group: [Size], ungrouped: [Bool]) -> Bool {
  every cell in group { has_none_left(width, cell, ungrouped) }
}

// No ungrouped cell touches this one.
spec fn has_none_left(width: Int, cell: Int, ungrouped: [Bool]) -> Bool {
  every other, is_left in ungrouped {
    if touch(width, cell, other) { not is_left }
  }
}

// Cells have gone from the ungrouped ones into the group, and none was lost or made up.
spec fn only_moved(was_left: [Bool], was_in: [Size], left: [Bool], group: [Size]) -> Bool {
  left.size == was_left.size
    and group.size + left.count(is_left => is_left)
      == was_in.size + was_left.count(is_left => is_left)
    and (every cell: Int { flag(left, cell) <= flag(was_left, cell) })
    and every cell: Int {
      times_in(group, cell) + flag(left, cell) == times_in(was_in, cell) + flag(was_left, cell)
    }
}
