// A plain model of the village's hours and the reeds' flooding, for the tests of the world and of
// the page. It's written from the README, and takes nothing from the simulation but its depths and
// where its brush lies.
import shading { Vec2 }
import ./rules/bay
import ./rules/flat { Flat }
import ./rules/screens

pub fn cell_at(flat: Flat, at: Vec2) -> Int {
  at.y.to_int_clamped() * flat.grid.columns + at.x.to_int_clamped()
}

// This is over zero in each cell where a screen holds back the water.
pub fn brush_of(flat: Flat) -> List<F32> { screens.brush(flat.screens, flat.grid, flat.now) }

// Whether each cell is joined to the market by water that's 40 cm deep and clear of screens.
pub fn joined_to_market(flat: Flat, market: Vec2) -> List<Bool> {
  (columns, depth, brush) = (flat.grid.columns, flat.water.depth, brush_of(flat))
  var joined = List.filled(depth.size, false), pending: List<Int> = [cell_at(flat, market)]
  while pending.pop() is some(cell) {
    if cell < 0 or cell >= depth.size or joined[cell] or depth[cell] < 0.4 { continue }
    if brush[cell] > 0 { continue }
    joined[cell] = true
    pending.extend([cell - columns, cell + columns])
    if cell % columns > 0 { pending.push(cell - 1) }
    if cell % columns < columns - 1 { pending.push(cell + 1) }
  }

  joined
}

// For each quarter of an hour in the last tide, a yes or a no about each of several things.
pub type Diary { pub readonly pages: List<List<Bool>> = [], pub readonly yeses: List<Int> }

pub fn Diary.new(things: Int) -> Diary { Diary { yeses: List.filled(things, 0) } }

pub fn Diary.is_full(self) -> Bool { @pages.size == 48 }

pub fn Diary.write(edit self, answers: [Bool]) {
  if @is_full() {
    for k, answer in @pages.remove(0) { @yeses[k] -= Int(answer) }
  }

  for k, answer in answers { @yeses[k] += Int(answer) }
  @pages.push(answers)
}

// `flooding` is about each cell, and `reach` about each house.
pub data Replay { flat: Flat, flooding: Diary, reach: Diary }

// The page's first bay at this tick, if nobody has touched it.
pub fn replay_until(now: Int) -> Replay {
  var flat = bay.new(1, 150 - 1440), flooding = Diary(bay.grid.size()), reach = Diary(7)
  var has_held = [false; 7]
  while flat.now < now {
    flat.tick()
    if flat.now % 30 == 0 {
      flooding.write(flat.water.depth.map(depth => depth > 0.25))
      reach.write(has_held)
      has_held.fill(true)
    }

    joined = joined_to_market(flat, bay.market)
    for k, site in bay.sites { has_held[k] = has_held[k] and joined[cell_at(flat, site.at)] }
  }

  Replay { flat, flooding, reach }
}
