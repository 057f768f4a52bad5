// Finds the best way between two cells, given each cell's hours in quarters.
import ./grid { Grid }
import ./upkeep { reach_to_thrive }

// What a cell's hours lack of six.
pub fn shortfall(quarters: Int) -> Int { max(reach_to_thrive - quarters, 0) }

// The way with the least shortfall, then the most hours in its tightest cell, then the fewest
// cells.
//
// One search can't rank by all three. Of two ways to a cell, the roomier loses its lead if both go
// on through a tighter cell, and then the shorter should have been kept. So the first search finds
// how tight the way has to be, and the second finds the shortest that's no tighter.
pub fn best(grid: Grid, quarters: [Int], start: Int, goal: Int) -> List<Int> {
  roomiest = search(grid, quarters, start, goal, :roomiest)
  least = roomiest.map(cell => quarters[cell]).min() else panic("a way has a cell")
  search(grid, quarters, start, goal, :shortest(least))
}

// What settles a tie in shortfall. The shortest way keeps to cells with at least these quarters.
type Aim = roomiest | shortest(least: Int)

fn Aim.allows(self, quarters: Int) -> Bool {
  match self {
    :roomiest => true
    :shortest(least) => quarters >= least
  }
}

// Less is better, and `shortfall` comes first.
data Score { shortfall: Int, tie_break: Int }

fn Score.beats(self, other: Score) -> Bool {
  @shortfall < other.shortfall or (@shortfall == other.shortfall and @tie_break < other.tie_break)
}

// The score of a way once it has gone on through a cell with these quarters.
fn Score.through(self, quarters: Int, aim: Aim) -> Score {
  tie_break = match aim {
    :roomiest => max(@tie_break, 48 - quarters)
    :shortest(_) => @tie_break + 1
  }

  Score { shortfall: @shortfall + shortfall(quarters), tie_break }
}

const no_cells = Score { shortfall: 0, tie_break: 0 }

// The best way to a cell that's been found so far, and the cell before it on that way.
data Arrival { score: Score, from: Int }

data Lead { cell: Int, score: Score }

fn is_sooner(a: Lead, b: Lead) -> Bool { a.score.beats(b.score) }

// Searches outward from the start, best score first.
fn search(grid: Grid, quarters: [Int], start: Int, goal: Int, aim: Aim) -> List<Int> {
  var arrivals = List<Arrival?>.filled(quarters.size, none), frontier = Heap<Lead>()
  first = no_cells.through(quarters[start], aim)
  arrivals[start] = Arrival { score: first, from: start }
  frontier.push(Lead { cell: start, score: first }, is_sooner)
  while frontier.pop(is_sooner) is some(here) {
    if not improves(here.score, arrivals[goal]) { continue }
    for step in [1, -1, grid.columns, -grid.columns] {
      cell = here.cell + step
      if cell < 0 or cell >= quarters.size or not aim.allows(quarters[cell]) { continue }
      score = here.score.through(quarters[cell], aim)
      if improves(score, arrivals[cell]) and grid.are_neighbors(here.cell, cell) {
        arrivals[cell] = Arrival { score, from: here.cell }
        frontier.push(Lead { cell, score }, is_sooner)
      }
    }
  }

  trace_back(arrivals, start, goal)
}

fn improves(score: Score, known: Arrival?) -> Bool {
  arrival = known else return true
  score.beats(arrival.score)
}

fn trace_back(arrivals: [Arrival?], start: Int, goal: Int) -> List<Int> {
  var way: List<Int> = [goal]
  while way[0] != start {
    arrival = arrivals[way[0]] else panic("the search reaches the goal")
    way.insert(0, arrival.from)
  }

  way
}
