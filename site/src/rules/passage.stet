// Finds the best way between two cells, given each cell's hours in quarters.
import ./grid { Grid }
import ./routes
import ./upkeep { reach_to_thrive }

// What a cell's hours lack of six.
pub fn shortfall(quarters: Int) -> Int { max(reach_to_thrive - quarters, 0) }

pub spec fn is_way(way: [Int], grid: Grid, start: Int, goal: Int) -> Bool {
  routes.joins(way, grid, start, goal)
    and every cell in way { 0 <= cell < grid.columns * grid.rows }
}

pub spec fn total_shortfall(way: [Int], quarters: [Int]) -> Int {
  way.sum(cell => max(24 - quarters[cell], 0))
}

// The quarters of a way's tightest cell.
pub spec fn least_quarters(way: [Int], quarters: [Int]) -> Int {
  way.map(cell => quarters[cell]).min() else 48
}

// Less is better, and each part only settles a tie in those before it.
spec fn merit(way: [Int], quarters: [Int]) -> (Int, Int, Int) {
  (total_shortfall(way, quarters), -least_quarters(way, quarters), way.size)
}

pub spec fn is_best(way: [Int], grid: Grid, quarters: [Int], start: Int, goal: Int) -> Bool {
  quarters.size == grid.columns * grid.rows
    and is_way(way, grid, start, goal)
    and every other: List<Int> {
      if is_way(other, grid, start, goal) { merit(way, quarters) <= merit(other, quarters) }
    }
}

// The way with the least shortfall, then the most hours in its tightest cell, then the fewest
// cells.
//
// One search can't rank by all three. Of two ways to a cell, the roomier loses its lead if both go
// on through a tighter cell, and then the shorter should have been kept. So the first search finds
// how tight the way has to be, and the second finds the shortest that's no tighter.
pub fn best(grid: Grid, quarters: [Int], start: Int, goal: Int) -> List<Int> {
  proved require quarters.size == grid.columns * grid.rows
    and every count in quarters { count <= 48 }
  claim is_best(result, grid, quarters, start, goal)

  roomiest = search(grid, quarters, start, goal, :roomiest)
  least = roomiest.map(cell => quarters[cell]).min() else panic("a way has a cell")
  search(grid, quarters, start, goal, :shortest(least))
}

// What settles a tie in shortfall. The shortest way keeps to cells with at least these quarters.
type Aim = roomiest | shortest(least: Int)

fn Aim.allows(self, quarters: Int) -> Bool {
  match self {
    :roomiest => true
    :shortest(least) => quarters >= least
  }
}

// Less is better, and `shortfall` comes first.
data Score { shortfall: Int, tie_break: Int }

fn Score.beats(self, other: Score) -> Bool {
  @shortfall < other.shortfall or (@shortfall == other.shortfall and @tie_break < other.tie_break)
}

// The score of a way once it has gone on through a cell with these quarters.
fn Score.through(self, quarters: Int, aim: Aim) -> Score {
  tie_break = match aim {
    :roomiest => max(@tie_break, 48 - quarters)
    :shortest(_) => @tie_break + 1
  }

  Score { shortfall: @shortfall + shortfall(quarters), tie_break }
}

const no_cells = Score { shortfall: 0, tie_break: 0 }

// The best way to a cell that's been found so far, and the cell before it on that way.
data Arrival { score: Score, from: Int }

data Lead { cell: Int, score: Score }

fn is_sooner(a: Lead, b: Lead) -> Bool { a.score.beats(b.score) }

// Searches outward from the start, best score first.
fn search(grid: Grid, quarters: [Int], start: Int, goal: Int, aim: Aim) -> List<Int> {
  proved require quarters.size == grid.columns * grid.rows
  require 0 <= goal < quarters.size, aim.allows(quarters[start])
  claim is_way(result, grid, start, goal) and aim.allows_all(result, quarters)
  claim every other: List<Int> {
    if is_way(other, grid, start, goal) and aim.allows_all(other, quarters) {
      aim.after((0, 0), result, quarters) <= aim.after((0, 0), other, quarters)
    }
  }

  var arrivals = List<Arrival?>.filled(quarters.size, none), frontier = Heap<Lead>()
  first = no_cells.through(quarters[start], aim)
  arrivals[start] = Arrival { score: first, from: start }
  frontier.push(Lead { cell: start, score: first }, is_sooner)
  while frontier.pop(is_sooner) is some(here) {
    // Each cell that's been reached is explored or is waiting, so at the end all are explored.
    invariant leads_back(arrivals, grid, quarters, start, aim)
    invariant every lead in frontier.items() { lead.is_known(arrivals) }
    invariant every cell, known in arrivals {
      if known is some(arrival) {
        is_explored(arrivals, grid, quarters, goal, aim, cell, arrival.score.pair())
          or any lead in frontier.items() { lead.cell == cell and lead.score == arrival.score }
      }
    }

    if not improves(here.score, arrivals[goal]) { continue }
    steps = [1, -1, grid.columns, -grid.columns]
    for k, step in steps {
      invariant leads_back(arrivals, grid, quarters, start, aim) and here.is_known(arrivals)
      invariant every lead in frontier.items() { lead.is_known(arrivals) }
      invariant every cell, known in arrivals {
        if known is some(arrival) {
          (cell == here.cell and arrival.score == here.score)
            or is_explored(arrivals, grid, quarters, goal, aim, cell, arrival.score.pair())
            or any lead in frontier.items() { lead.cell == cell and lead.score == arrival.score }
        }
      }

      invariant every done in steps[..k] {
        has_tried(arrivals, grid, quarters, aim, here.cell, here.score.pair(), here.cell + done)
      }

      cell = here.cell + step
      if cell < 0 or cell >= quarters.size or not aim.allows(quarters[cell]) { continue }
      score = here.score.through(quarters[cell], aim)
      if improves(score, arrivals[cell]) and grid.are_neighbors(here.cell, cell) {
        arrivals[cell] = Arrival { score, from: here.cell }
        frontier.push(Lead { cell, score }, is_sooner)
      }
    }
  }

  prove every other: List<Int> {
    if is_way(other, grid, start, goal) and aim.allows_all(other, quarters) {
      is_reached(arrivals, goal, aim.after((0, 0), other, quarters))
    }
  } by {
    no_way_is_missed(arrivals, grid, quarters, start, goal, aim, other)
  }

  var way: List<Int> = [goal]
  while way[0] != start {
    invariant way.size > 0 and is_way(way, grid, way[0], goal)
    invariant aim.allows_all(way[1..], quarters)
    invariant if arrivals[goal] is some(last) {
      arrivals[way[0]] is some(head)
        and aim.after(head.score.pair(), way[1..], quarters) <= last.score.pair()
    }

    arrival = arrivals[way[0]] else panic("the search reaches the goal")
    way.insert(0, arrival.from)
  }

  way
}

fn improves(score: Score, known: Arrival?) -> Bool {
  arrival = known else return true
  score.beats(arrival.score)
}

spec fn Score.pair(self) -> (Int, Int) { (@shortfall, @tie_break) }

spec fn Aim.allows_all(self, way: [Int], quarters: [Int]) -> Bool {
  every cell in way { @allows(quarters[cell]) }
}

// What a score becomes after one more cell, and after several.
spec fn Aim.next(self, score: (Int, Int), quarters: Int) -> (Int, Int) {
  (
    score.0 + max(24 - quarters, 0),
    if self == :roomiest { max(score.1, 48 - quarters) } else { score.1 + 1 },
  )
}

spec fn Aim.after(self, score: (Int, Int), cells: [Int], quarters: [Int]) -> (Int, Int) {
  tightness = 48 - least_quarters(cells, quarters)
  tie_break = if self == :roomiest { max(score.1, tightness) } else { score.1 + cells.size }
  (score.0 + total_shortfall(cells, quarters), tie_break)
}

// Whether a cell has been reached with this score or a better one.
spec fn is_reached(arrivals: [Arrival?], cell: Int, score: (Int, Int)) -> Bool {
  0 <= cell < arrivals.size and arrivals[cell] is some(arrival) and arrival.score.pair() <= score
}

spec fn Lead.is_known(self, arrivals: [Arrival?]) -> Bool {
  @score.shortfall >= 0 and @score.tie_break >= 0 and is_reached(arrivals, @cell, @score.pair())
}

// Each cell was reached from one beside it, and has no better a score than that one can give it.
spec fn leads_back(
  arrivals: [Arrival?],
  grid: Grid,
  quarters: [Int],
  start: Int,
  aim: Aim,
) -> Bool {
  arrivals.size == quarters.size
    and arrivals[start] is some(first)
    and first.score.pair() == aim.next((0, 0), quarters[start])
    and every cell, known in arrivals {
      if known is some(arrival) and cell != start {
        aim.allows(quarters[cell])
          and arrival.score.tie_break >= 0
          and 0 <= arrival.from < arrivals.size
          and grid.share_a_side(arrival.from, cell)
          and arrivals[arrival.from] is some(before)
          and aim.next(before.score.pair(), quarters[cell]) <= arrival.score.pair()
      }
    }
}

// Whether the step from one cell to another has nothing to offer, or can't be taken.
spec fn has_tried(
  arrivals: [Arrival?],
  grid: Grid,
  quarters: [Int],
  aim: Aim,
  from: Int,
  score: (Int, Int),
  to: Int,
) -> Bool {
  if 0 <= to < quarters.size and grid.share_a_side(from, to) and aim.allows(quarters[to]) {
    is_reached(arrivals, to, aim.next(score, quarters[to]))
  }
}

// Every step from this cell has been tried, unless the goal already has as good a score.
spec fn is_explored(
  arrivals: [Arrival?],
  grid: Grid,
  quarters: [Int],
  goal: Int,
  aim: Aim,
  cell: Int,
  score: (Int, Int),
) -> Bool {
  is_reached(arrivals, goal, score)
    or every to in 0..quarters.size { has_tried(arrivals, grid, quarters, aim, cell, score, to) }
}

// Working on from the start, the search does as well as a way to each of its cells, or to the goal.
proof fn no_way_is_missed(
  arrivals: [Arrival?],
  grid: Grid,
  quarters: [Int],
  start: Int,
  goal: Int,
  aim: Aim,
  way: [Int],
) {
  require quarters.size == grid.columns * grid.rows,
    leads_back(arrivals, grid, quarters, start, aim)
  require every cell, known in arrivals {
    if known is some(arrival) {
      is_explored(arrivals, grid, quarters, goal, aim, cell, arrival.score.pair())
    }
  }

  require way.size > 0, is_way(way, grid, start, way[way.size - 1]), aim.allows_all(way, quarters)

  spec score = aim.after((0, 0), way, quarters)
  claim is_reached(arrivals, way[way.size - 1], score) or is_reached(arrivals, goal, score)

  decreases way.size

  if way.size > 1 {
    no_way_is_missed(arrivals, grid, quarters, start, goal, aim, way[..way.size - 1])
  }
}
