import shading { Vec2, vec2 }
import ./fixtures { beach, slope }
import ./grid { Grid }

data Marsh { flat: Flat, bundles: Bundles, held: Drag? = none }

// The beach with this store, once it has seen a whole tide.
fn Marsh.new(bundles: Bundles = 2000) -> Marsh {
  var marsh = Marsh { flat: Flat(beach, slope()), bundles }
  marsh.pass(1440)
  marsh
}

fn Marsh.pass(edit self, ticks: Int) {
  for _ in 0..ticks { @flat.tick() }
}

fn Marsh.apply(edit self, stroke: Stroke) -> Step? {
  stroke.apply(edit @flat, edit @bundles, edit @held)
}

fn Marsh.drag(edit self, tool: Tool, from: Vec2, to: Vec2) -> Step {
  @apply(Stroke { tool, from, to }) else panic("the drag changed nothing")
}

fn Marsh.undo(edit self, step: Step) -> Undone { step.take_back(edit @flat, edit @bundles) }

fn Marsh.reedy_cells(self) -> List<Int> {
  List.filled_by(beach.size(), cell => cell).filter(cell => @flat.stands[cell].stems > 0)
}

test "grown cuttings are pulled and refunded, and the reeds that have spread from them stay" {
  var marsh = Marsh()
  step = marsh.drag(:reeds, vec2(0, 20), vec2(21, 20))
  planted = marsh.reedy_cells()
  marsh.pass(1400)
  spread = marsh.reedy_cells().filter(cell => not planted.has(cell))
  expect planted.all(cell => marsh.flat.stands[cell].stems > 900) and not spread.is_empty()
  expect marsh.undo(step) == Undone { tool: :reeds, gain: planted.size, is_whole: true }
  expect marsh.reedy_cells() == spread and marsh.bundles == 2000
}

test "a cutting that has died isn't refunded, and reeds that have spread into its place stay" {
  var marsh = Marsh()
  step = marsh.drag(:reeds, vec2(0, 20), vec2(21, 20))
  planted = marsh.reedy_cells()
  killed = planted.filter(cell => cell % 2 == 0)
  for cell in killed { marsh.flat.mow(cell) }
  marsh.pass(1400)
  retaken = killed.filter(cell => marsh.flat.stands[cell].stems > 0)
  expect 0 < retaken.size < killed.size
  expect marsh.undo(step)
    == Undone { tool: :reeds, gain: planted.size - killed.size, is_whole: false }
  expect marsh.reedy_cells().filter(cell => planted.has(cell)) == retaken
}

test "a refund stops at a full store" {
  var marsh = Marsh()
  step = marsh.drag(:reeds, vec2(0, 20), vec2(21, 20))
  marsh.bundles = 3990
  expect marsh.undo(step) == Undone { tool: :reeds, gain: 10, is_whole: true }
  expect marsh.bundles == 4000 and marsh.reedy_cells().is_empty()
}

test "only what the sickle earned is repaid, if the store filled up on the way" {
  var marsh = Marsh(bundles: 3990)
  for cell in beach.cell(0, 20)..beach.cell(0, 21) { marsh.flat.plant(cell, 1000) }
  step = marsh.drag(:sickle, vec2(0, 20), vec2(21, 20))
  expect marsh.bundles == 4000
  expect marsh.undo(step) == Undone { tool: :sickle, gain: -10, is_whole: true }
  expect marsh.bundles == 3990 and marsh.reedy_cells().size == 21
}

test "mown reeds stand again as thick as they were, unless thicker ones have grown there" {
  var marsh = Marsh()
  (thick, thin) = (beach.cell(10, 20), beach.cell(11, 20))
  marsh.flat.plant(thick, 850)
  marsh.flat.plant(thin, 50)
  step = marsh.drag(:sickle, vec2(11, 20), vec2(11, 20))
  marsh.pass(600)
  for cell in [thick, thin] { marsh.flat.plant(cell, 100) }
  expect marsh.undo(step) == Undone { tool: :sickle, gain: 0, is_whole: true }
  expect (marsh.flat.stands[thick].stems, marsh.flat.stands[thin].stems) == (850, 100)
}

test "mown reeds don't stand again where they can't live now, and what they earned there is kept" {
  // A new flat's logs guess that the tide reaches every low cell, but a dike keeps it from row 0.
  heights = List.filled_by(16, cell => F32([0, 3, 0, 0][cell / 4]))
  var marsh = Marsh { flat: Flat(Grid { columns: 4, rows: 4 }, heights), bundles: 0 }
  for cell in [1, 9] { marsh.flat.plant(cell, 1000) }
  step = marsh.drag(:sickle, vec2(1.5, 1.5), vec2(1.5, 1.5))
  marsh.pass(1400)
  expect marsh.bundles == 2 and not marsh.flat.stands[1].is_habitable()
  expect marsh.undo(step) == Undone { tool: :sickle, gain: -1, is_whole: false }
  expect (marsh.flat.stands[1].stems, marsh.flat.stands[9].stems, marsh.bundles) == (0, 1000, 1)
}

test "a screen that rotted during a long drag isn't refunded, and an older one doesn't come back" {
  set_time_limit(120s)
  var marsh = Marsh { flat: Flat(Grid { columns: 4, rows: 4 }, [-3; 16]), bundles: 99 }
  _ = marsh.drag(:screen, vec2(1, 1), vec2(1, 1))
  _ = marsh.apply(Stroke { tool: :screen, from: vec2(0, 2), to: vec2(2, 2), is_held: true })
  marsh.pass(8 * 2880)
  step = marsh.drag(:screen, vec2(2, 2), vec2(4, 2))
  expect marsh.bundles == 63
  expect marsh.undo(step) == Undone { tool: :screen, gain: 12, is_whole: false }
  expect marsh.flat.screens.is_empty()
}

test "reeds that the rake uprooted on a dry flat, for nothing, stand again" {
  var marsh = Marsh()
  marsh.flat.plant(beach.cell(10, 20), 700)
  step = marsh.drag(:rake, vec2(10, 20), vec2(10, 20))
  expect marsh.reedy_cells().is_empty() and marsh.bundles == 2000
  expect marsh.undo(step) == Undone { tool: :rake, gain: 0, is_whole: true }
  expect marsh.flat.stands[beach.cell(10, 20)].stems == 700
}

// The beach at high water, with reeds of every thickness and two rows of screens.
fn busy_marsh() -> Marsh {
  var marsh = Marsh { flat: Flat(beach, slope(), now: 720), bundles: 2000 }
  for cell in 0..beach.size() by 3 { marsh.flat.plant(cell, min(cell, 1000)) }
  for row in [F32(25), 15] { _ = marsh.drag(:screen, vec2(0, row), vec2(21, row)) }
  marsh
}

type Bends = List<[u8; 2]> where 1 <= it.size <= 8

test "with no time passed, any drag and its Undo leave the marsh and the bundles as they were" (
  tool: Tool,
  bends: Bends,
  store: u8,
  is_nearly_full: Bool,
) {
  bundles: Bundles = if is_nearly_full { 4000 - Int(store) } else { store }
  busy = busy_marsh()
  var marsh = Marsh { ..busy, bundles }
  places = bends.map(bend => vec2(F32(bend[0]) / 10 - 2, F32(bend[1]) / 8 + 5))
  for k, to in places {
    expect marsh.apply(Stroke { tool, from: places[max(k - 1, 0)], to, is_held: true }) is none
  }

  end = places[places.size - 1]
  step = marsh.apply(Stroke { tool, from: end, to: end })
  expect (step is none) == (marsh.flat == busy.flat)
  if step is some(made) {
    cost = bundles - marsh.bundles
    expect marsh.undo(made) == Undone { tool, gain: cost, is_whole: true }
  }

  expect marsh.flat == busy.flat and marsh.bundles == bundles
}
