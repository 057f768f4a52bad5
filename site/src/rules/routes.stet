// Canoe routes. A search proposes a way, and a small proved check decides whether it counts.
import ./grid { Grid }

// The meters of water that a laden canoe needs.
pub const draft = 0.4

// All that a canoe needs to know of the flat, at one tick.
pub data Waters { now: Int, grid: Grid, depth: [F32] }

// Whether a canoe can follow these cells now. Each has to share a side with the one before, so a
// route can neither hop over a bank nor slip through a corner of one.
pub fn is_open(route: [Int], grid: Grid, depth: [F32]) -> Bool {
  claim result == (is_afloat(route, depth) and is_unbroken(route, grid))

  for k, cell in route {
    invariant is_afloat(route[..k], depth) and is_unbroken(route[..k], grid)

    if not floats(cell, depth) { return false }
    if k > 0 and not grid.are_neighbors(route[k - 1], cell) { return false }
  }

  true
}

pub fn floats(cell: Int, depth: [F32]) -> Bool { 0 <= cell < depth.size and depth[cell] >= draft }

pub spec fn is_afloat(route: [Int], depth: [F32]) -> Bool {
  every cell in route { 0 <= cell < depth.size and depth[cell] >= 0.4 }
}

spec fn is_unbroken(route: [Int], grid: Grid) -> Bool {
  every k in 1..route.size { grid.share_a_side(route[k - 1], route[k]) }
}

// For every cell from which a canoe can reach the goal, the next cell on its way there.
pub type Chart { grid: Grid, pub readonly goal: Int, next: List<Int> }

const unreached = -1

data Reach { cell: Int, effort: F32 }

fn is_easier(a: Reach, b: Reach) -> Bool { a.effort < b.effort }

// Searches outward from the goal, easiest water first.
pub fn Chart.new(grid: Grid, depth: [F32], goal: Int) -> Chart {
  var next = List.filled(grid.size(), unreached), frontier = Heap<Reach>()
  next[goal] = goal
  frontier.push(Reach { cell: goal, effort: 0 }, is_easier)
  while frontier.pop(is_easier) is some(here) {
    for step in [1, -1, grid.columns, -grid.columns] {
      cell = here.cell + step
      if floats(cell, depth) and next[cell] == unreached and grid.are_neighbors(cell, here.cell) {
        next[cell] = here.cell
        frontier.push(Reach { cell, effort: here.effort + effort(depth[cell]) }, is_easier)
      }
    }
  }

  Chart { grid, goal, next }
}

// Paddlers would rather keep to a creek than risk the shallows.
fn effort(depth: F32) -> F32 { 1 + 3 / (depth * depth) }

// The way from a cell to the goal, if the chart has one and it's open at these depths.
pub fn Chart.route(self, start: Int, depth: [F32]) -> List<Int>? {
  claim if result is some(cells) { is_afloat(cells, depth) and is_unbroken(cells, @grid) }
  claim if result is some(cells) { cells.first() == start and cells.last() == @goal }

  var cells: List<Int> = [start], here = start
  while here != @goal {
    invariant cells.first() == start and cells.last() == here

    here = @next[here]
    if here == unreached { return none }
    cells.push(here)
  }

  if is_open(cells, @grid, depth) { cells } else { none }
}
