// The pilot's way from a house to the market, and the cells on it that are short of hours.
import ./flat { Flat }
import ./grid { Grid }
import ./passage

pub data Mark { key cell: Int, is_screened: Bool }

// `tightest` is the first cell from the house that has `least_quarters`.
pub data Way {
  cells: List<Int>,
  marks: List<Mark>,
  shortfall: Int,
  tightest: Int,
  least_quarters: Int,
}

// A search is costly and the page asks on every frame, so the last one is kept with all that it
// went by. It's kept apart from the world, which a look then only has to read.
pub unique type Pilot { last: Search? = none }

data Search { grid: Grid, quarters: List<Int>, start: Int, goal: Int, cells: List<Int> }

pub fn Pilot.new() -> Pilot { Pilot {} }

pub fn Pilot.way(edit self, flat: Flat, start: Int, goal: Int) -> Way {
  quarters = flat.open_quarters()
  marked(@best(flat.grid, quarters, start, goal), quarters, flat.closed_cells())
}

fn Pilot.best(edit self, grid: Grid, quarters: [Int], start: Int, goal: Int) -> List<Int> {
  if @last is some(last) and (last.grid, last.start, last.goal) == (grid, start, goal) {
    if last.quarters == quarters { return last.cells }
  }

  cells = passage.best(grid, quarters, start, goal)
  @last = Search { grid, quarters, start, goal, cells }
  cells
}

fn marked(cells: [Int], quarters: [Int], closed: [Bool]) -> Way {
  tightest = cells.min_by(cell => quarters[cell]) else panic("a way has a cell")
  short_cells = cells.filter(cell => passage.shortfall(quarters[cell]) > 0)
  Way {
    cells,
    marks: short_cells.map(cell => Mark { cell, is_screened: closed[cell] }),
    shortfall: cells.sum(cell => passage.shortfall(quarters[cell])),
    tightest,
    least_quarters: quarters[tightest],
  }
}

test "cells under six hours are marked, and the first of the tightest is ringed" {
  way = marked([4, 3, 2, 1, 0], [48, 0, 23, 0, 24], [false, true, false, false, false])
  expect way.marks.map(mark => (mark.cell, mark.is_screened)) == [(3, false), (2, false), (1, true)]
  expect (way.shortfall, way.tightest, way.least_quarters) == (49, 3, 0)
}
