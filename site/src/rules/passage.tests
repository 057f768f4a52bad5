const pond = Grid { columns: 4, rows: 4 }

// Reads a map whose digits are hours.
fn best_on(map: Str, start: Int, goal: Int) -> List<Int> {
  quarters = map.bytes.filter(byte => byte != ' ').map(byte => Int(byte - '0') * 4)
  best(pond, quarters, start, goal)
}

test "a way goes far round to save a little shortfall" {
  expect best_on("6560 6060 6660 0000", 0, 2) == [0, 4, 8, 9, 10, 6, 2]
}

test "of two ways that are as short of hours, the one with the roomier tightest cell wins" {
  expect best_on("6460 5050 6660 0000", 0, 2) == [0, 4, 8, 9, 10, 6, 2]
  expect best_on("9790 8080 8880 0000", 0, 2) == [0, 4, 8, 9, 10, 6, 2]
}

test "a roomier stretch isn't worth a longer way if the tightest cell is elsewhere" {
  expect best_on("9796 8080 8880 0000", 0, 3) == [0, 1, 2, 3]
  expect best_on("9796 8080 8880 0000", 3, 0) == [3, 2, 1, 0]
}

test "a way can't cut a corner or wrap round the map, and may be one cell" {
  expect best_on("9100 0900 0000 0000", 0, 5) == [0, 1, 5]
  expect best_on("0009 9000 0000 0000", 3, 4).size == 5
  expect best_on("0000 0000 0000 0000", 6, 6) == [6]
}

fn are_beside(a: Int, b: Int) -> Bool { (a % 4 - b % 4).abs() + (a / 4 - b / 4).abs() == 1 }

// Less is better.
fn rank(way: [Int], quarters: [Int]) -> (Int, Int, Int) {
  hours = way.map(cell => quarters[cell])
  (hours.filter(n => n < 24).sum(n => 24 - n), -hours.sorted()[0], way.size)
}

// The ranks of all the ways that begin like this one, and never cross themselves.
fn all_ranks(way: [Int], goal: Int, quarters: [Int]) -> List<(Int, Int, Int)> {
  here = way[way.size - 1]
  if here == goal { return [rank(way, quarters)] }
  List
    .filled_by(16, cell => cell)
    .filter(cell => are_beside(here, cell) and not way.has(cell))
    .flat_map(cell => all_ranks(way + [cell], goal, quarters))
}

// Few different hours make for many ties.
const likely_quarters: List<Int> = [0, 20, 22, 23, 24, 25, 30, 48]

test "the way is as good as the best of all ways" (soundings: [u8; 16], ends: [u8; 2]) {
  set_time_limit(120s)
  quarters = soundings.map(sounding => likely_quarters[sounding % 8])
  (start, goal) = (Int(ends[0] % 16), Int(ends[1] % 16))
  way = best(pond, quarters, start, goal)
  expect way.first() == start and way.last() == goal
  for k in 1..way.size { expect are_beside(way[k - 1], way[k]) }
  expect all_ranks([start], goal, quarters).min() == rank(way, quarters)
}
