// Canoe routes. A search proposes a way, and a small proved check decides whether it counts.
import ./grid { Grid }

// The meters of water that a laden canoe needs.
pub const draft = 0.4

// All that a canoe needs to know of the flat, at one tick. A cell that a screen closes has no
// depth.
pub data Waters { now: Int, grid: Grid, depth: [F32] }

// Whether a canoe can follow these cells now. Each has to share a side with the one before, so a
// route can neither hop over a bank nor slip through a corner of one.
pub fn is_open(route: [Int], grid: Grid, depth: [F32]) -> Bool {
  claim result == (is_afloat(route, depth) and is_unbroken(route, grid))

  for k, cell in route {
    if not floats(cell, depth) { return false }
    if k > 0 and not grid.are_neighbors(route[k - 1], cell) { return false }
  }

  true
}

pub fn floats(cell: Int, depth: [F32]) -> Bool { 0 <= cell < depth.size and depth[cell] >= draft }

pub spec fn is_afloat(route: [Int], depth: [F32]) -> Bool {
  every cell in route { 0 <= cell < depth.size and depth[cell] >= 0.4 }
}

spec fn is_unbroken(route: [Int], grid: Grid) -> Bool {
  every k in 1..route.size { grid.share_a_side(route[k - 1], route[k]) }
}

// Whether a route runs from one cell to another, through cells that share sides. An empty one
// doesn't.
pub spec fn joins(route: [Int], grid: Grid, start: Int, goal: Int) -> Bool {
  route.first() == start and route.last() == goal and is_unbroken(route, grid)
}

// Whether there's any way at all for a canoe to get from one cell to another.
pub spec fn is_reachable(grid: Grid, depth: [F32], start: Int, goal: Int) -> Bool {
  any way: List<Int> { joins(way, grid, start, goal) and is_afloat(way, depth) }
}

// For every cell from which a canoe can reach the goal, the next cell on its way there.
pub type Chart { pub readonly grid: Grid, pub readonly goal: Int, next: List<Int> }

const unreached = -1

// Whether the chart has all the water that's joined to its goal at these depths.
pub spec fn Chart.is_drawn_from(self, depth: [F32]) -> Bool {
  leads_on(@next, @grid, depth, @goal) and every cell, onward in @next {
    onward == unreached or is_explored(@next, @grid, depth, cell)
  }
}

// Each charted cell is deep enough, and leads to a charted cell that's beside it.
spec fn leads_on(next: [Int], grid: Grid, depth: [F32], goal: Int) -> Bool {
  next.size == depth.size
    and 0 <= goal < next.size
    and next[goal] == goal
    and every cell, onward in next {
      onward == unreached
        or cell == goal
        or (depth[cell] >= 0.4
          and 0 <= onward < next.size
          and next[onward] != unreached
          and grid.share_a_side(cell, onward))
    }
}

// Every deep cell beside this one is charted.
spec fn is_explored(next: [Int], grid: Grid, depth: [F32], cell: Int) -> Bool {
  every other, onward in next {
    if floats(other, depth) and grid.share_a_side(other, cell) { onward != unreached }
  }
}

data Reach { cell: Int, effort: F32 }

fn is_easier(a: Reach, b: Reach) -> Bool { a.effort < b.effort }

// Searches outward from the goal, easiest water first.
pub fn Chart.new(grid: Grid, depth: [F32], goal: Int) -> Chart {
  require depth.size == grid.size()
  claim result.grid == grid and result.goal == goal and result.is_drawn_from(depth)

  var next = List.filled(grid.size(), unreached), frontier = Heap<Reach>()
  next[goal] = goal
  frontier.push(Reach { cell: goal, effort: 0 }, is_easier)
  while frontier.pop(is_easier) is some(here) {
    // Each charted cell is explored or is waiting in the frontier, so at the end all are explored.
    invariant leads_on(next, grid, depth, goal)
    invariant every reach in frontier.items() {
      0 <= reach.cell < next.size and next[reach.cell] != unreached
    }

    invariant every cell, onward in next {
      onward == unreached
        or is_explored(next, grid, depth, cell)
        or any reach in frontier.items() { reach.cell == cell }
    }

    steps = [1, -1, grid.columns, -grid.columns]
    for k, step in steps {
      invariant leads_on(next, grid, depth, goal) and next[here.cell] != unreached
      invariant every reach in frontier.items() {
        0 <= reach.cell < next.size and next[reach.cell] != unreached
      }

      invariant every cell, onward in next {
        onward == unreached
          or cell == here.cell
          or is_explored(next, grid, depth, cell)
          or any reach in frontier.items() { reach.cell == cell }
      }

      invariant every done in steps[..k] {
        if floats(here.cell + done, depth) and grid.share_a_side(here.cell + done, here.cell) {
          next[here.cell + done] != unreached
        }
      }

      cell = here.cell + step
      if floats(cell, depth) and next[cell] == unreached and grid.are_neighbors(cell, here.cell) {
        next[cell] = here.cell
        frontier.push(Reach { cell, effort: here.effort + effort(depth[cell]) }, is_easier)
      }
    }
  }

  Chart { grid, goal, next }
}

// Paddlers would rather keep to a creek than risk the shallows.
fn effort(depth: F32) -> F32 { 1 + 3 / (depth * depth) }

// The way from a cell to the goal, if the chart has one and it's open at these depths.
pub fn Chart.route(self, start: Int, depth: [F32]) -> List<Int>? {
  claim if result is some(cells) {
    joins(cells, @grid, start, @goal) and is_afloat(cells, depth)
  }

  // A chart of these very depths finds a route whenever there is one.
  claim if @is_drawn_from(depth) {
    (result is not none) == is_reachable(@grid, depth, start, @goal)
  }

  prove every way: List<Int> {
    if @is_drawn_from(depth) and joins(way, @grid, start, @goal) and is_afloat(way, depth) {
      @next[start] != unreached
    }
  } by {
    way_is_charted(self, depth, way, 0)
  }

  var cells: List<Int> = [start], here = start
  while here != @goal {
    invariant cells.first() == start and cells.last() == here
    invariant if @is_drawn_from(depth) and is_reachable(@grid, depth, start, @goal) {
      floats(here, depth)
        and @next[here] != unreached
        and is_afloat(cells, depth)
        and is_unbroken(cells, @grid)
    }

    here = @next[here]
    if here == unreached { return none }
    cells.push(here)
  }

  if is_open(cells, @grid, depth) { cells } else { none }
}

// Working back from the goal, each cell of an open way is beside a charted one, and so is charted.
proof fn way_is_charted(chart: Chart, depth: [F32], way: [Int], k: Int) {
  require chart.is_drawn_from(depth), 0 <= k < way.size, way.last() == chart.goal
  require is_afloat(way, depth), is_unbroken(way, chart.grid)
  claim chart.next[way[k]] != unreached
  decreases way.size - k

  if k + 1 < way.size { way_is_charted(chart, depth, way, k + 1) }
}
