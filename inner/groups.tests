import random
import ./layout { Axis }
import ./samples { SmallAxis, small_layout, steps_between }

fn grid(rows: Size, columns: Size) -> Layout {
  Layout {
    rows: Axis { cells: rows, guard: 0, training: 1 },
    columns: Axis { cells: columns, guard: 0, training: 1 },
  }
}

fn groups_in(picture: [Str]) -> List<List<Size>> {
  touching(grid(picture.size, picture[0].size), picture.join("").bytes.map(mark => mark == '#'))
}

expect groups_in(["...."]).is_empty()
expect groups_in(["##.#"]) == [[0, 1], [3]]
expect groups_in(["####"]) == [[0, 1, 2, 3]]

test "cells that meet at a corner are one group" { expect groups_in(["#.#", ".#."]) == [[0, 2, 4]] }

test "the end of a row doesn't touch the start of the next" {
  expect groups_in(["..#", "#.."]) == [[2], [3]]
}

// Gives each alarm the lowest number of any alarm that it touches, until nothing changes.
fn plain_groups(layout: Layout, alarms: [Bool]) -> List<List<Size>> {
  width = layout.columns.cells
  cells = List.filled_by(alarms.size, cell => Size(cell)).filter(cell => alarms[cell])
  var labels = List.filled_by(alarms.size, cell => cell), is_settled = false
  while not is_settled {
    is_settled = true
    for a in cells {
      for b in cells {
        touch = steps_between(layout.rows, a / width, b / width) <= 1
          and steps_between(layout.columns, a % width, b % width) <= 1
        if touch and labels[b] < labels[a] {
          labels[a] = labels[b]
          is_settled = false
        }
      }
    }
  }

  firsts = cells.filter(cell => labels[cell] == cell)
  firsts.map(first => cells.filter(cell => labels[cell] == first))
}

test "the groups are the connected alarms" (rows: SmallAxis, columns: SmallAxis, seed: Int) {
  var rng = random.new(seed)
  density = rng.float()
  layout = small_layout(rows, columns)
  alarms = List.filled_by(layout.cell_count(), _ => rng.chance(density))
  expect touching(layout, alarms) == plain_groups(layout, alarms)
}
