import ./fixtures { living, strokes_through, with_stops }
import ./screens

const shore = Grid { columns: 20, rows: 30 }

// Ten rows of dry land, ten of mud at mid tide, and ten of sea.
fn new_shore() -> Flat {
  Flat(shore, List.filled_by(shore.size(), cell => F32(1 - cell / 200) * 2))
}

fn dab(tool: Tool, x: F32, y: F32) -> Stroke { Stroke { tool, from: vec2(x, y), to: vec2(x, y) } }

fn drag_through(tool: Tool, places: [Vec2], edit flat: Flat, edit bundles: Bundles) {
  var held: Drag? = none
  for stroke in strokes_through(tool, places) {
    _ = stroke.apply(edit flat, edit bundles, edit held)
  }
}

fn Stroke.draw(self, edit flat: Flat, edit bundles: Bundles) {
  drag_through(@tool, [@from, @to], edit flat, edit bundles)
}

test "planting costs a bundle for each new cell, and stops when they run out" {
  var flat = new_shore(), bundles: Bundles = 40
  for _ in 0..2 { dab(:reeds, 5, 15).draw(edit flat, edit bundles) }
  expect (living(flat), bundles) == (32, 8)
  dab(:reeds, 15, 15).draw(edit flat, edit bundles)
  expect (living(flat), bundles) == (40, 0)
}

test "nothing is planted or spent on dry land, in the sea or off the map" {
  var flat = new_shore(), bundles: Bundles = 40
  (x, y) = each((10, 4), (10, 26), (-50, 15), (10, 900))
  dab(:reeds, F32(x), F32(y)).draw(edit flat, edit bundles)
  expect (living(flat), bundles) == (0, 40)
}

test "a drag plants all along its length" {
  var flat = new_shore(), bundles: Bundles = 999
  Stroke { tool: :reeds, from: vec2(19, 15), to: vec2(1, 15) }.draw(edit flat, edit bundles)
  expect living(flat) == 6 * 20
}

test "the sickle clears reeds, and only grown ones give bundles" {
  var flat = new_shore(), bundles: Bundles = 0
  flat.plant(shore.cell(5, 15), 1000)
  flat.plant(shore.cell(6, 15), 600)
  dab(:sickle, 6, 15).draw(edit flat, edit bundles)
  expect (living(flat), bundles) == (0, 1)
}

test "the rake puts mud from the bed into the water, and can't dig dry land" {
  var flat = new_shore(), bundles: Bundles = 999
  dab(:rake, 5, 4).draw(edit flat, edit bundles)
  expect flat.mud.afloat.sum() == 0
  dab(:rake, 5, 25).draw(edit flat, edit bundles)
  expect flat.mud.afloat[shore.cell(5, 25)] == 150_000
  expect (flat.ground[shore.cell(5, 25)] + 2.15).abs() < 0.001
}

test "a meter of water takes up a meter of raked mud, and no more" {
  var flat = new_shore(), bundles: Bundles = 999
  for _ in 0..30 { dab(:rake, 5, 25).draw(edit flat, edit bundles) }
  expect flat.mud.afloat[shore.cell(5, 25)] == 1_000_000

  // Twelve cells each gave six whole passes and part of a seventh.
  expect bundles == 999 - 12 * 7
}

test "the rake puts no mud into water that isn't there, and then costs nothing" {
  var flat = new_shore(), bundles: Bundles = 999
  for _ in 0..30 { dab(:rake, 5, 15).draw(edit flat, edit bundles) }
  cell = shore.cell(5, 15)
  expect (flat.water.depth[cell], flat.mud.afloat[cell], flat.ground[cell]) == (0, 0, 0)
  expect bundles == 999
}

test "screens are set where the tide reaches, for as long as the bundles last" {
  var flat = new_shore(), bundles: Bundles = 100
  Stroke { tool: :screen, from: vec2(5, -10), to: vec2(5, 20) }.draw(edit flat, edit bundles)
  expect (flat.screens.size, bundles) == (5, 40)
  Stroke { tool: :screen, from: vec2(-10, 25), to: vec2(20, 25) }.draw(edit flat, edit bundles)
  expect (flat.screens.size, bundles) == (8, 4)
  expect flat.screens.all(screen => screen.from.x > -0.1)
}

test "the sickle pulls up only the screens that it touches" {
  var flat = new_shore(), bundles: Bundles = 100
  for x in [5, 15] { dab(:screen, F32(x), 15).draw(edit flat, edit bundles) }
  dab(:sickle, 5, 15).draw(edit flat, edit bundles)
  expect flat.screens.map(screen => screen.from.x) == [14]
}

// A shore with grown reeds and a row of screens, after one drag.
fn after_drag(tool: Tool, places: [Vec2]) -> (Flat, Bundles) {
  var flat = new_shore(), bundles: Bundles = 2000
  for cell in 200..400 by 3 { flat.plant(cell, 1000) }
  drag_through(:screen, [vec2(0, 18), vec2(20, 18)], edit flat, edit bundles)
  drag_through(tool, places, edit flat, edit bundles)
  (flat, bundles)
}

// Places are in tenths of a cell, and these slopes put many cells right on the rim of a ring.
const slopes: List<Vec2> = [vec2(1, 0), vec2(1, 1), vec2(4, 3), vec2(2, 1), vec2(12, 5)]

test "a straight drag has the same result and price however it's cut into strokes" (
  tool: Tool,
  numbers: [u8; 5],
  stops: List<u8>,
) {
  var step = slopes[numbers[0] % 5]
  for _ in 0..numbers[1] % 4 { step = step.perpendicular() }
  from = vec2(F32(numbers[2]), F32(numbers[3]) + 50) / 10
  to = from + step * (F32(numbers[4]) / step.length()).floor() / 10
  (quick, quick_bundles) = after_drag(tool, [from, to])
  (slow, slow_bundles) = after_drag(tool, with_stops(from, to, stops))

  expect slow_bundles == quick_bundles and slow.mud == quick.mud and slow.stands == quick.stands
  expect slow.screens.size == quick.screens.size
  expect screens.brush(slow.screens, shore, 0) == screens.brush(quick.screens, shore, 0)
}

// Three meters of water.
fn new_lagoon() -> Flat { Flat(shore, List.filled(shore.size(), -3), now: 360) }

// Somewhere that's well inside the map.
fn place(across: u8, down: u8) -> Vec2 { vec2(F32(across), F32(down)) / 16 + 2 }

test "a straight drag sets a screen for every two cells, end to end along all of it" (
  ends: [u8; 4],
  stops: List<u8>,
) {
  var flat = new_lagoon(), bundles: Bundles = 2000
  (from, to) = (place(ends[0], ends[1]), place(ends[2], ends[3]))
  drag_through(:screen, with_stops(from, to, stops), edit flat, edit bundles)

  length = (to - from).length()
  count = max(((length + 1.001) / 2).to_int_clamped(), 1)
  expect (flat.screens.size, bundles) == (count, 2000 - 12 * count)
  expect length < 0.7 or (flat.screens[0].from, flat.screens[count - 1].to) == (from, to)
  for k in 1..count { expect flat.screens[k].from == flat.screens[k - 1].to }
}

test "screens follow a drag round a corner" {
  var flat = new_lagoon(), bundles: Bundles = 2000
  drag_through(:screen, [vec2(2, 2), vec2(7.2, 2), vec2(7.2, 8)], edit flat, edit bundles)
  stakes = flat.screens.map(screen => "{screen.to.x.to_fixed(1)} {screen.to.y.to_fixed(1)}")
  expect stakes == ["4.0 2.0", "6.0 2.0", "7.2 3.6", "7.2 5.6", "7.2 8.0"]
}

test "a drag that sets no screen stretches none" {
  var flat = new_lagoon(), bundles: Bundles = 12
  drag_through(:screen, [vec2(2, 2), vec2(4, 2)], edit flat, edit bundles)
  drag_through(:screen, [vec2(2, 2), vec2(4.5, 2)], edit flat, edit bundles)
  expect flat.screens.map(screen => screen.to) == [vec2(4, 2)]
}

// How many passes of the rake the cell at (10, 10) gets from a press that goes through these rows.
fn passes(rows: [F32]) -> Int {
  var flat = new_lagoon(), bundles: Bundles = 2000
  drag_through(:rake, rows.map(row => vec2(10.5, row)), edit flat, edit bundles)
  flat.mud.afloat[shore.cell(10, 10)] / 150_000
}

test "a cell is raked again only once the ring has left it" {
  expect passes([10, 11, 9, 12, 10]) == 1
  expect passes([10, 13, 10]) == 2 and passes([2, 20, 2, 20]) == 3

  // A hand that shakes, with the cell on the rim of the ring.
  expect passes([12.1, 12.3, 12.1, 12.3, 12.1]) == 1
}

test "a flat with under 12 cm of water is dry to the rake" {
  (height, cost) = each((F32(-0.005), 0), (F32(-0.119), 0), (F32(-0.121), 12))
  var flat = Flat(shore, List.filled(shore.size(), height - 1)), bundles: Bundles = 99
  dab(:rake, 5, 25).draw(edit flat, edit bundles)
  expect (flat.mud.afloat.count(grains => grains > 0), bundles) == (cost, 99 - cost)
}

test "bare rock gives the rake nothing, and costs nothing" {
  var flat = Flat(shore, List.filled(shore.size(), -4)), bundles: Bundles = 99
  dab(:rake, 5, 25).draw(edit flat, edit bundles)
  expect (flat.mud.afloat.sum(), bundles) == (0, 99)
}

test "with no bundles, the rake leaves the mud and the reeds alone" {
  var flat = new_shore(), bundles: Bundles = 0
  flat.plant(shore.cell(5, 19), 1000)
  dab(:rake, 5, 20).draw(edit flat, edit bundles)
  expect (flat.mud.afloat.sum(), living(flat)) == (0, 1)
}

test "bundles that run out pay for the start of a drag, whichever way it goes" (
  ends: [u8; 4],
  stops: List<u8>,
  store: u8,
) {
  (from, to) = (place(ends[0], ends[1]), place(ends[2], ends[3]))
  var rich = new_lagoon(), plenty: Bundles = 2000
  drag_through(:rake, with_stops(from, to, stops), edit rich, edit plenty)
  var poor = new_lagoon(), few: Bundles = store % 64
  drag_through(:rake, with_stops(from, to, stops), edit poor, edit few)

  passed = List.filled_by(shore.size(), cell => cell).filter(cell => rich.mud.afloat[cell] > 0)
  raked = passed.filter(cell => poor.mud.afloat[cell] == 150_000)
  expect raked.size == min(passed.size, store % 64) and few == store % 64 - raked.size
  expect poor.mud.afloat.sum() == raked.size * 150_000
  furthest = raked.map(cell => (shore.center(cell) - from).length()).max() else 0
  expect passed.all(
    cell => raked.has(cell) or (shore.center(cell) - from).length() > furthest - 3.4
  )
}

test "a drag can be held until its screens have rotted away" {
  var flat = Flat(Grid { columns: 4, rows: 4 }, [-3; 16]), bundles: Bundles = 99, held: Drag? = none
  stroke = Stroke { tool: :screen, from: vec2(0, 2), to: vec2(2.5, 2), is_held: true }
  _ = stroke.apply(edit flat, edit bundles, edit held)
  for _ in 0..8 * 2880 { flat.tick() }
  _ = dab(:screen, 2.5, 2).apply(edit flat, edit bundles, edit held)
  expect flat.screens.is_empty() and bundles == 87
}

test "a slanting drag that goes by whole pixels rakes no cell twice" (ends: [u8; 4]) {
  var flat = new_lagoon(), bundles: Bundles = 2000
  (from, to) = (place(ends[0], ends[1]), place(ends[2], ends[3]))
  pixels = List.filled_by(201, k => (from.mix(to, F32(k) / 200) * 5).map(x => x.round()) / 5)
  drag_through(:rake, pixels, edit flat, edit bundles)
  expect flat.mud.afloat.max() == 150_000
}
