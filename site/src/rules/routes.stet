// Canoe routes. A search proposes a way, and a small proved check decides whether it counts.
import ./grid { Grid }

// The meters of water that a laden canoe needs.
pub const draft = 0.4

// All that a canoe needs to know of the flat, at one tick. A cell that a screen closes has no
// depth.
pub data Waters { now: Int, grid: Grid, depth: [F32] }

// Whether a canoe can follow these cells now. Each has to share a side with the one before, so a
// route can neither hop over a bank nor slip through a corner of one.
pub fn is_open(route: [Int], grid: Grid, depth: [F32]) -> Bool {
  claim result == (is_afloat(route, depth) and is_unbroken(route, grid))

  for k, cell in route {
    if not floats(cell, depth) { return false }
    if k > 0 and not grid.are_neighbors(route[k - 1], cell) { return false }
  }

  true
}

pub fn floats(cell: Int, depth: [F32]) -> Bool { 0 <= cell < depth.size and depth[cell] >= draft }

pub spec fn is_afloat(route: [Int], depth: [F32]) -> Bool {
  every cell in route { 0 <= cell < depth.size and depth[cell] >= 0.4 }
}

spec fn is_unbroken(route: [Int], grid: Grid) -> Bool {
  every k in 1..route.size { grid.share_a_side(route[k - 1], route[k]) }
}

// Whether a route runs from one cell to another, through cells that share sides. An empty one
// doesn't.
pub spec fn joins(route: [Int], grid: Grid, start: Int, goal: Int) -> Bool {
  route.first() == start and route.last() == goal and is_unbroken(route, grid)
}

// Whether there's any way at all for a canoe to get from one cell to another.
pub spec fn is_reachable(grid: Grid, depth: [F32], start: Int, goal: Int) -> Bool {
  any way: List<Int> { joins(way, grid, start, goal) and is_afloat(way, depth) }
}

// All the routes to one goal. For each cell from which a canoe can get there, it has the next cell
// on the way.
pub type RouteTree { pub readonly grid: Grid, pub readonly goal: Int, next: List<Int> }

const unreached = -1

// Whether the tree has all the water that's joined to its goal at these depths.
pub spec fn RouteTree.is_grown_from(self, depth: [F32]) -> Bool {
  leads_on(@next, @grid, depth, @goal) and every cell, onward in @next {
    onward == unreached or is_explored(@next, @grid, depth, cell)
  }
}

// Each cell in the tree is deep enough, and leads to another that's beside it.
spec fn leads_on(next: [Int], grid: Grid, depth: [F32], goal: Int) -> Bool {
  next.size == depth.size
    and 0 <= goal < next.size
    and next[goal] == goal
    and every cell, onward in next {
      onward == unreached
        or cell == goal
        or (depth[cell] >= 0.4
          and 0 <= onward < next.size
          and next[onward] != unreached
          and grid.share_a_side(cell, onward))
    }
}

// Every deep cell beside this one is in the tree.
spec fn is_explored(next: [Int], grid: Grid, depth: [F32], cell: Int) -> Bool {
  every other, onward in next {
    if floats(other, depth) and grid.share_a_side(other, cell) { onward != unreached }
  }
}

// The end of a branch that's still growing, and how hard it is to paddle from there to the goal.
data Tip { cell: Int, effort: F32 }

fn is_easier(a: Tip, b: Tip) -> Bool { a.effort < b.effort }

// Searches outward from the goal, easiest water first.
pub fn RouteTree.new(grid: Grid, depth: [F32], goal: Int) -> RouteTree {
  require depth.size == grid.size()
  claim result.grid == grid and result.goal == goal and result.is_grown_from(depth)

  var next = List.filled(grid.size(), unreached), frontier = Heap<Tip>()
  next[goal] = goal
  frontier.push(Tip { cell: goal, effort: 0 }, is_easier)
  while frontier.pop(is_easier) is some(here) {
    // Each cell in the tree is explored or waits in the frontier, so at the end all are explored.
    invariant leads_on(next, grid, depth, goal)
    invariant every tip in frontier.items() {
      0 <= tip.cell < next.size and next[tip.cell] != unreached
    }

    invariant every cell, onward in next {
      onward == unreached
        or is_explored(next, grid, depth, cell)
        or any tip in frontier.items() { tip.cell == cell }
    }

    steps = [1, -1, grid.columns, -grid.columns]
    for k, step in steps {
      invariant leads_on(next, grid, depth, goal) and next[here.cell] != unreached
      invariant every tip in frontier.items() {
        0 <= tip.cell < next.size and next[tip.cell] != unreached
      }

      invariant every cell, onward in next {
        onward == unreached
          or cell == here.cell
          or is_explored(next, grid, depth, cell)
          or any tip in frontier.items() { tip.cell == cell }
      }

      invariant every done in steps[..k] {
        if floats(here.cell + done, depth) and grid.share_a_side(here.cell + done, here.cell) {
          next[here.cell + done] != unreached
        }
      }

      cell = here.cell + step
      if floats(cell, depth) and next[cell] == unreached and grid.are_neighbors(cell, here.cell) {
        next[cell] = here.cell
        frontier.push(Tip { cell, effort: here.effort + effort(depth[cell]) }, is_easier)
      }
    }
  }

  RouteTree { grid, goal, next }
}

// Paddlers would rather keep to a creek than risk the shallows.
fn effort(depth: F32) -> F32 { 1 + 3 / (depth * depth) }

// The way from a cell to the goal, if the tree has one and it's open at these depths.
pub fn RouteTree.route(self, start: Int, depth: [F32]) -> List<Int>? {
  claim if result is some(cells) {
    joins(cells, @grid, start, @goal) and is_afloat(cells, depth)
  }

  // A tree that was grown from these very depths finds a route whenever there is one.
  claim if @is_grown_from(depth) {
    (result is not none) == is_reachable(@grid, depth, start, @goal)
  }

  prove every way: List<Int> {
    if @is_grown_from(depth) and joins(way, @grid, start, @goal) and is_afloat(way, depth) {
      @next[start] != unreached
    }
  } by {
    way_is_in_tree(self, depth, way, 0)
  }

  var cells: List<Int> = [start], here = start
  while here != @goal {
    invariant cells.first() == start and cells.last() == here
    invariant if @is_grown_from(depth) and is_reachable(@grid, depth, start, @goal) {
      floats(here, depth)
        and @next[here] != unreached
        and is_afloat(cells, depth)
        and is_unbroken(cells, @grid)
    }

    here = @next[here]
    if here == unreached { return none }
    cells.push(here)
  }

  if is_open(cells, @grid, depth) { cells } else { none }
}

// Working back from the goal, each cell of an open way is beside the tree, and so is in it.
proof fn way_is_in_tree(tree: RouteTree, depth: [F32], way: [Int], k: Int) {
  require tree.is_grown_from(depth), 0 <= k < way.size, way.last() == tree.goal
  require is_afloat(way, depth), is_unbroken(way, tree.grid)
  claim tree.next[way[k]] != unreached
  decreases way.size - k

  if k + 1 < way.size { way_is_in_tree(tree, depth, way, k + 1) }
}
