// Gathers the cells that raised an alarm into groups of cells that touch.
import ./layout { Layout }

// Returns the groups in order of their first cells. Cells touch at a side or at a corner, and each
// group's cells are in ascending order.
pub fn touching(layout: Layout, alarms: [Bool]) -> List<List<Size>> {
  require alarms.size == layout.cell_count()

  var ungrouped = copy alarms, groups = List<List<Size>>()
  for cell in 0..alarms.size {
    if ungrouped[cell] { groups.push(take_group(layout, edit ungrouped, cell)) }
  }

  groups
}

// Removes `first` from the ungrouped cells, with all that are connected to it, and returns them.
fn take_group(layout: Layout, edit ungrouped: [Bool], first: Size) -> List<Size> {
  var group: List<Size> = [first], visited = 0
  ungrouped[first] = false
  while visited < group.size {
    take_adjacent(layout, edit ungrouped, edit group, group[visited])
    visited += 1
  }

  group.sort()
  group
}

// Moves the ungrouped cells that touch `cell` into the group.
fn take_adjacent(layout: Layout, edit ungrouped: [Bool], edit group: List<Size>, cell: Size) {
  rows = layout.rows.around(cell / layout.columns.cells, 1)
  columns = layout.columns.around(cell % layout.columns.cells, 1)
  for row in rows.start..rows.end {
    for column in columns.start..columns.end {
      other = row * layout.columns.cells + column
      if ungrouped[other] {
        ungrouped[other] = false
        group.push(other)
      }
    }
  }
}
