import shading { Vec2, vec2 }
import ./grid { Grid }
import ./tools { Drag, Stroke }

const beach = Grid { columns: 21, rows: 60 }

// A slope from above high water to below low water, with this store, which has seen a whole tide.
data Marsh { flat: Flat, bundles: Bundles, held: Drag? = none }

fn Marsh.new(bundles: Bundles = 2000) -> Marsh {
  heights = List.filled_by(beach.size(), cell => 1.3 - F32(cell) * 0.0022)
  var marsh = Marsh { flat: Flat(beach, heights), bundles }
  marsh.pass(1440)
  marsh
}

fn Marsh.pass(edit self, ticks: Int) {
  for _ in 0..ticks { @flat.tick() }
}

fn Marsh.apply(edit self, stroke: Stroke) -> Step? {
  stroke.apply(edit @flat, edit @bundles, edit @held)
}

fn Marsh.drag(edit self, tool: Tool, from: Vec2, to: Vec2) -> Step {
  @apply(Stroke { tool, from, to }) else panic("the drag changed nothing")
}

fn Marsh.undo(edit self, step: Step) -> Undone { step.take_back(edit @flat, edit @bundles) }

fn Marsh.reedy_cells(self) -> List<Int> {
  List.filled_by(beach.size(), cell => cell).filter(cell => @flat.stands[cell].stems > 0)
}

test "grown cuttings are pulled and refunded, and the reeds that have spread from them stay" {
  var marsh = Marsh()
  step = marsh.drag(:reeds, vec2(0, 20), vec2(21, 20))
  planted = marsh.reedy_cells()
  marsh.pass(1400)
  spread = marsh.reedy_cells().filter(cell => not planted.has(cell))
  expect planted.all(cell => marsh.flat.stands[cell].stems > 900) and not spread.is_empty()
  expect marsh.undo(step) == Undone { tool: :reeds, gain: planted.size, is_whole: true }
  expect marsh.reedy_cells() == spread and marsh.bundles == 2000
}

test "a cutting that has died isn't refunded, and reeds that have spread into its place stay" {
  var marsh = Marsh()
  step = marsh.drag(:reeds, vec2(0, 20), vec2(21, 20))
  planted = marsh.reedy_cells()
  killed = planted.filter(cell => cell % 2 == 0)
  for cell in killed { marsh.flat.mow(cell) }
  marsh.pass(1400)
  retaken = killed.filter(cell => marsh.flat.stands[cell].stems > 0)
  expect 0 < retaken.size < killed.size
  expect marsh.undo(step)
    == Undone { tool: :reeds, gain: planted.size - killed.size, is_whole: false }
  expect marsh.reedy_cells().filter(cell => planted.has(cell)) == retaken
}

test "a refund stops at a full store" {
  var marsh = Marsh()
  step = marsh.drag(:reeds, vec2(0, 20), vec2(21, 20))
  marsh.bundles = 3990
  expect marsh.undo(step) == Undone { tool: :reeds, gain: 10, is_whole: true }
  expect marsh.bundles == 4000 and marsh.reedy_cells().is_empty()
}
