import ./grid

const shore = grid.Grid { columns: 20, rows: 30 }

// Ten rows of dry land, ten of mud at mid tide, and ten of sea.
fn new_shore() -> Flat {
  Flat(shore, List.filled_by(shore.size(), cell => F32(1 - cell / 200) * 2))
}

fn dab(tool: Tool, x: F32, y: F32) -> Stroke { Stroke { tool, from: vec2(x, y), to: vec2(x, y) } }

fn living(flat: Flat) -> Int { flat.stands.count(stand => stand.stems > 0) }

test "planting costs a bundle for each new cell, and stops when they run out" {
  var flat = new_shore(), bundles: Bundles = 40
  for _ in 0..2 { dab(:reeds, 5, 15).apply(edit flat, edit bundles) }
  expect (living(flat), bundles) == (32, 8)
  dab(:reeds, 15, 15).apply(edit flat, edit bundles)
  expect (living(flat), bundles) == (40, 0)
}

test "nothing is planted or spent on dry land, in the sea or off the map" {
  var flat = new_shore(), bundles: Bundles = 40
  (x, y) = each((10, 4), (10, 26), (-50, 15), (10, 900))
  dab(:reeds, F32(x), F32(y)).apply(edit flat, edit bundles)
  expect (living(flat), bundles) == (0, 40)
}

test "a drag plants all along its length" {
  var flat = new_shore(), bundles: Bundles = 999
  Stroke { tool: :reeds, from: vec2(19, 15), to: vec2(1, 15) }.apply(edit flat, edit bundles)
  expect living(flat) == 6 * 20
}

test "the sickle clears reeds, and only grown ones give bundles" {
  var flat = new_shore(), bundles: Bundles = 0
  flat.plant(shore.cell(5, 15), 1000)
  flat.plant(shore.cell(6, 15), 600)
  dab(:sickle, 6, 15).apply(edit flat, edit bundles)
  expect (living(flat), bundles) == (0, 1)
}

test "the rake puts mud from the bed into the water, and can't dig dry land" {
  var flat = new_shore(), bundles: Bundles = 0
  dab(:rake, 5, 4).apply(edit flat, edit bundles)
  expect flat.mud.afloat.sum() == 0
  dab(:rake, 5, 25).apply(edit flat, edit bundles)
  expect flat.mud.afloat[shore.cell(5, 25)] == 150_000
  expect (flat.ground[shore.cell(5, 25)] + 2.15).abs() < 0.001
}

test "a meter of water takes up a meter of raked mud, and no more" {
  var flat = new_shore(), bundles: Bundles = 0
  for _ in 0..30 { dab(:rake, 5, 25).apply(edit flat, edit bundles) }
  expect flat.mud.afloat[shore.cell(5, 25)] == 1_000_000
}

test "the rake puts no mud into water that isn't there" {
  var flat = new_shore(), bundles: Bundles = 0
  for _ in 0..30 { dab(:rake, 5, 15).apply(edit flat, edit bundles) }
  cell = shore.cell(5, 15)
  expect (flat.water.depth[cell], flat.mud.afloat[cell], flat.ground[cell]) == (0, 0, 0)
}

test "screens are set where the tide reaches, for as long as the bundles last" {
  var flat = new_shore(), bundles: Bundles = 100
  Stroke { tool: :screen, from: vec2(5, -10), to: vec2(5, 20) }.apply(edit flat, edit bundles)
  expect (flat.screens.size, bundles) == (5, 40)
  Stroke { tool: :screen, from: vec2(-10, 25), to: vec2(20, 25) }.apply(edit flat, edit bundles)
  expect (flat.screens.size, bundles) == (8, 4)
  expect flat.screens.all(screen => screen.from.x > -0.1)
}

test "the sickle pulls up only the screens that it touches" {
  var flat = new_shore(), bundles: Bundles = 100
  for x in [5, 15] { dab(:screen, F32(x), 15).apply(edit flat, edit bundles) }
  dab(:sickle, 5, 15).apply(edit flat, edit bundles)
  expect flat.screens.map(screen => screen.from.x) == [14]
}
