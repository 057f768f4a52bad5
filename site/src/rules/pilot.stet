// The pilot's way from a house to the market, and the cells on it that are short of hours.
import ./flat { Flat }
import ./grid { Grid }
import ./passage

pub data Mark { key cell: Int, is_screened: Bool }

// `tightest` is the first cell from the house that has `least_quarters`.
pub data Way {
  cells: List<Int>,
  marks: List<Mark>,
  shortfall: Int,
  tightest: Int,
  least_quarters: Int,
}

// Just the cells under six hours are marked, each as screened if it's closed, and the first of the
// tightest cells is ringed.
pub spec fn Way.is_marked_by(self, quarters: [Int], closed: [Bool]) -> Bool {
  @marks.map(mark => mark.cell) == @cells.filter(cell => quarters[cell] * 15 < 360)
    and every mark in @marks { mark.is_screened == closed[mark.cell] }
    and @shortfall == passage.total_shortfall(@cells, quarters)
    and @least_quarters == passage.least_quarters(@cells, quarters)
    and @cells.first_where(cell => quarters[cell] == @least_quarters) == @tightest
}

// A search is costly and the page asks on every frame, so the last one is kept with all that it
// went by. It's kept apart from the world, which a look then only has to read.
pub unique type Pilot { last: Search? = none }
  claim if @last is some(last) {
    passage.is_best(last.cells, last.grid, last.quarters, last.start, last.goal)
  }

data Search { grid: Grid, quarters: List<Int>, start: Int, goal: Int, cells: List<Int> }

pub fn Pilot.new() -> Pilot { Pilot {} }

pub fn Pilot.way(edit self, flat: Flat, start: Int, goal: Int) -> Way {
  claim passage.is_best(result.cells, flat.grid, flat.open_quarters(), start, goal)
  claim result.is_marked_by(flat.open_quarters(), flat.closed_cells())

  quarters = flat.open_quarters()
  marked(@best(flat.grid, quarters, start, goal), quarters, flat.closed_cells())
}

fn Pilot.best(edit self, grid: Grid, quarters: [Int], start: Int, goal: Int) -> List<Int> {
  proved require quarters.size == grid.columns * grid.rows
  proved require every count in quarters { count <= 48 }
  claim passage.is_best(result, grid, quarters, start, goal)

  if @last is some(last) and (last.grid, last.start, last.goal) == (grid, start, goal) {
    if last.quarters == quarters { return last.cells }
  }

  cells = passage.best(grid, quarters, start, goal)
  @last = Search { grid, quarters, start, goal, cells }
  cells
}

fn marked(cells: [Int], quarters: [Int], closed: [Bool]) -> Way {
  claim result.cells == cells and result.is_marked_by(quarters, closed)

  tightest = cells.min_by(cell => quarters[cell]) else panic("a way has a cell")
  short_cells = cells.filter(cell => passage.shortfall(quarters[cell]) > 0)
  Way {
    cells,
    marks: short_cells.map(cell => Mark { cell, is_screened: closed[cell] }),
    shortfall: cells.sum(cell => passage.shortfall(quarters[cell])),
    tightest,
    least_quarters: quarters[tightest],
  }
}

test "cells under six hours are marked, and the first of the tightest is ringed" {
  way = marked([4, 3, 2, 1, 0], [48, 0, 23, 0, 24], [false, true, false, false, false])
  expect way.marks.map(mark => (mark.cell, mark.is_screened)) == [(3, false), (2, false), (1, true)]
  expect (way.shortfall, way.tightest, way.least_quarters) == (49, 3, 0)
}
