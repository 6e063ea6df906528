// Gathers the cells that raised an alarm into groups of cells that touch.
import ./layout { Layout }

// Returns the groups in order of their first cells. Cells touch at a side or at a corner, and each
// group's cells are in ascending order.
pub fn touching(layout: Layout, alarms: [Bool]) -> List<List<Size>> {
  require alarms.size == layout.cell_count()
  claim every cell: Int {
    result.sum(group => times_in(group, cell)) == flag(alarms, cell)
  }

  claim every group in result { group.size > 0 and group.is_sorted() }
  claim every group in result {
    every cell in group { cell < alarms.size }
  }

  var ungrouped = copy alarms, groups = List<List<Size>>()
  for cell in 0..alarms.size {
    invariant every earlier in 0..cell { not ungrouped[earlier] }
    invariant every other: Int {
      groups.sum(group => times_in(group, other)) + flag(ungrouped, other) == flag(alarms, other)
    }

    if ungrouped[cell] { groups.push(take_group(layout, edit ungrouped, cell)) }
  }

  groups
}

// Removes `first` from the ungrouped cells, with all that are connected to it, and returns them.
fn take_group(layout: Layout, edit ungrouped: [Bool], first: Size) -> List<Size> {
  require ungrouped.size == layout.cell_count(), first < ungrouped.size and ungrouped[first]
  claim ungrouped.size == old ungrouped.size and not ungrouped[first] and result.size > 0
  claim result.is_sorted()
  claim every cell in result { cell < ungrouped.size }
  claim every cell: Int {
    times_in(result, cell) + flag(ungrouped, cell) == flag(old ungrouped, cell)
  }

  var group: List<Size> = [first]
  ungrouped[first] = false

  // Each member is visited once, and a group can't have more of them than the frame has cells.
  for visited in 0..ungrouped.size {
    invariant every cell in group { cell < ungrouped.size }

    if visited >= group.size { break }
    take_adjacent(layout, edit ungrouped, edit group, group[visited])
  }

  group.sort()
  group
}

// Moves the ungrouped cells that touch `cell` into the group.
fn take_adjacent(layout: Layout, edit ungrouped: [Bool], edit group: List<Size>, cell: Size) {
  require ungrouped.size == layout.cell_count()
  claim only_moved(old ungrouped, old group, ungrouped, group)
  claim (old group).is_prefix_of(group)
  claim every at in old group.size..group.size { group[at] < ungrouped.size }

  rows = layout.rows.around(cell / layout.columns.cells, 1)
  columns = layout.columns.around(cell % layout.columns.cells, 1)
  for row in rows.start..rows.end {
    invariant only_moved(old ungrouped, old group, ungrouped, group)

    for column in columns.start..columns.end {
      other = row * layout.columns.cells + column
      if ungrouped[other] {
        ungrouped[other] = false
        group.push(other)
      }
    }
  }
}

pub spec fn times_in(group: [Size], cell: Int) -> Int { group.count(member => member == cell) }

// 1 for a cell that's marked, and 0 for any other number.
pub spec fn flag(marks: [Bool], cell: Int) -> Int {
  if 0 <= cell < marks.size and marks[cell] { 1 } else { 0 }
}

// Cells have gone from the ungrouped ones into the group, and none was lost or made up.
spec fn only_moved(was_left: [Bool], was_in: [Size], left: [Bool], group: [Size]) -> Bool {
  left.size == was_left.size
    and group.size + left.count(is_left => is_left)
      == was_in.size + was_left.count(is_left => is_left)
    and (every cell: Int { flag(left, cell) <= flag(was_left, cell) })
    and every cell: Int {
      times_in(group, cell) + flag(left, cell) == times_in(was_in, cell) + flag(was_left, cell)
    }
}
