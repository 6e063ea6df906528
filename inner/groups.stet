// Gathers the cells that raised an alarm into groups of cells that touch.
part proofs/groups

import ./layout { Axis, Layout }

// Returns the groups in order of their first cells. Cells touch at a side or at a corner, and each
// group's cells are in ascending order.
pub fn touching(layout: Layout, alarms: [Bool]) -> List<List<Size>> {
  require alarms.size == layout.cell_count()
  claim every cell: Int {
    result.sum(group => times_in(group, cell)) == flag(alarms, cell)
  }

  claim every group in result { group.size > 0 and group.is_sorted() }
  claim every group in result {
    every cell in group { cell < alarms.size }
  }

  claim every group in result { is_connected(layout, group) }
  claim every later in 0..result.size {
    every earlier in 0..later { are_apart(layout, result[earlier], result[later]) }
  }

  var ungrouped = copy alarms, groups = List<List<Size>>()
  for cell in 0..alarms.size {
    invariant every earlier in 0..cell { not ungrouped[earlier] }
    invariant every other: Int {
      groups.sum(group => times_in(group, other)) + flag(ungrouped, other) == flag(alarms, other)
    }

    invariant every group in groups { is_finished(layout, group, ungrouped) }

    if ungrouped[cell] { groups.push(take_group(layout, edit ungrouped, cell)) }
  }

  groups
}

// Removes `first` from the ungrouped cells, with all that are connected to it, and returns them.
fn take_group(layout: Layout, edit ungrouped: [Bool], first: Size) -> List<Size> {
  require ungrouped.size == layout.cell_count(), first < ungrouped.size and ungrouped[first]
  claim ungrouped.size == old ungrouped.size and not ungrouped[first] and result.size > 0
  claim result.is_sorted()
    and is_connected(layout, result)
    and is_finished(layout, result, ungrouped)
  claim every cell in result { flag(old ungrouped, cell) == 1 }
  claim every cell: Int { flag(ungrouped, cell) <= flag(old ungrouped, cell) }
  claim every cell in result { cell < ungrouped.size }
  claim every cell: Int {
    times_in(result, cell) + flag(ungrouped, cell) == flag(old ungrouped, cell)
  }

  var group: List<Size> = [first]
  ungrouped[first] = false

  // Each member is visited once, and a group can't have more of them than the frame has cells.
  for visited in 0..ungrouped.size {
    invariant visited <= group.size
      and group.size + ungrouped.count(is_left => is_left) <= ungrouped.size

    // No ungrouped cell touches a member that's been visited, so the group ends up complete.
    invariant every at in 0..visited { has_none_left(layout, group[at], ungrouped) }

    if visited >= group.size { break }
    spec before = group
    if layout.wraps() {
      take_adjacent(layout, edit ungrouped, edit group, group[visited])
    } else {
      take_adjacent(layout.cut_open(), edit ungrouped, edit group, group[visited])
    }

    proof stays_connected(layout, before, group, before[visited])
  }

  spec unsorted = group
  group.sort()
  proof stays_connected(layout, unsorted, group, unsorted[0])
  group
}

// Moves the ungrouped cells that touch `cell` into the group.
inline fn take_adjacent(
  layout: Layout,
  edit ungrouped: [Bool],
  edit group: List<Size>,
  cell: Size,
) {
  require ungrouped.size == layout.cell_count()
  proved require cell < ungrouped.size
  claim only_moved(old ungrouped, old group, ungrouped, group)
  claim (old group).is_prefix_of(group)
  claim every at in old group.size..group.size {
    flag(old ungrouped, group[at]) == 1 and touch(layout, cell, group[at])
  }

  claim has_none_left(layout, cell, ungrouped)

  rows = layout.rows.around(cell / layout.columns.cells, 1)
  columns = layout.columns.around(cell % layout.columns.cells, 1)
  for down in rows.start..rows.end {
    // The touching cells are taken in order of position, which across a seam isn't that of number.
    invariant has_none_before(layout, cell, ungrouped, down, columns.start)
    invariant every at in old group.size..group.size { touch(layout, cell, group[at]) }

    row = layout.rows.cell_at(down)
    for across in columns.start..columns.end {
      invariant has_none_before(layout, cell, ungrouped, down, across)
      invariant every at in old group.size..group.size { touch(layout, cell, group[at]) }

      column = layout.columns.cell_at(across)
      other = row * layout.columns.cells + column
      if ungrouped[other] {
        ungrouped[other] = false
        group.push(other)
      }
    }
  }
}

// Two cells meet at a side or a corner, which may be across a seam.
pub spec fn touch(layout: Layout, a: Int, b: Int) -> Bool {
  width = layout.columns.cells
  layout.rows.distance(a / width, b / width) <= 1
    and layout.columns.distance(a % width, b % width) <= 1
}

pub spec fn are_apart(layout: Layout, one: [Size], other: [Size]) -> Bool {
  every a in one {
    every b in other { not touch(layout, a, b) }
  }
}

// The group can't be split into two parts that don't touch.
pub spec fn is_connected(layout: Layout, group: [Size]) -> Bool {
  opaque
  every side: List<Bool> {
    if splits_no_pair(layout, group, side) {
      every a in group {
        every b in group { flag(side, a) == flag(side, b) }
      }
    }
  }
}

spec fn splits_no_pair(layout: Layout, group: [Size], side: [Bool]) -> Bool {
  every a in group {
    every b in group {
      if touch(layout, a, b) { flag(side, a) == flag(side, b) }
    }
  }
}

pub spec fn times_in(group: [Size], cell: Int) -> Int { group.count(member => member == cell) }

// 1 for a cell that's marked, and 0 for any other number.
pub spec fn flag(marks: [Bool], cell: Int) -> Int {
  if 0 <= cell < marks.size and marks[cell] { 1 } else { 0 }
}
