// Tests of the whole world. Those that play a Game are watched by the auditor.
import random
import shading { Vec2, vec2 }
import ./auditor { Game, cuts_since, has_routes }
import ./plain_model { cell_at }
import ./rules/fixtures { living, strokes_through, with_stops }
import ./rules/grid { Grid }
import ./rules/tools { Tool }
import ./rules/village { Site }

// ---- Worlds to start from, and places in them ----

// A bay that's small enough to play for months. It runs from dry land down to a deep sea.
fn cove() -> World {
  grid = Grid { columns: 16, rows: 28 }
  heights = List.filled_by(grid.size(), k => 1.5 - F32(k / 16) * 0.12 + F32(k * 7 % 5) * 0.04)
  sites = [Site { name: "High", at: vec2(0.5, 8) }, Site { name: "Low", at: vec2(15.5, 15) }]
  World { flat: Flat(grid, heights), village: Village(grid, vec2(8, 26), sites) }
}

// A sea that never gets shallow, with a house at one end and the market at the other.
fn sound() -> World {
  grid = Grid { columns: 16, rows: 28 }
  village = Village(grid, vec2(8.5, 25.5), [Site { name: "Far", at: vec2(8.5, 2.5) }])
  World { flat: Flat(grid, List.filled(grid.size(), -3)), village }
}

// The first bay at 06:00 on this day, if nobody has touched it.
fn on_day(day: Int) -> World {
  var world = new(1)
  world.advance((day - 1) * 2880 - 150)
  world
}

fn at_first_high_water() -> World {
  var world = new(1)
  world.advance(720 - 150)
  world
}

const curlew = vec2(71, 68)
const teal_cell = vec2(94.5, 44.5)
const bittern_cell = vec2(62.5, 30.5)

// The corners of two fences, about their middles.
const square: List<Vec2> = [vec2(-4, -4), vec2(4, -4), vec2(4, 4), vec2(-4, 4)]
const diamond: List<Vec2> = [vec2(0, -6), vec2(6, 0), vec2(0, 6), vec2(-6, 0)]

// ---- Using the tools ----

fn World.drag_through(edit self, tool: Tool, places: [Vec2]) {
  for stroke in strokes_through(tool, places) { @apply(stroke) }
}

// What one press of the rake takes from each cell.
fn World.rake_through(edit self, places: [Vec2]) -> Map<Int, Int> {
  bed = copy @flat.mud.bed
  @drag_through(:rake, places)
  cuts_since(self, bed)
}

fn World.plant_east_of_teal(edit self) {
  @drag_through(:reeds, [teal_cell, teal_cell + vec2(10, 0)])
}

fn Game.fence(edit self, middle: Vec2, corners: [Vec2]) {
  for k, corner in corners {
    @draw(Stroke { tool: :screen, from: middle + corner, to: middle + corners[(k + 1) % 4] })
  }
}

// Draws a stroke with each tool in every hour and a half. Some run off the map.
fn Game.scribble(edit self, tides: Int, seed: Int) {
  var rng = random.new(seed)
  grid = @world.flat.grid
  for _ in 0..tides * 8 {
    for tool in Tool.all {
      from = vec2(F32(rng.below(grid.columns + 10) - 5), F32(rng.below(grid.rows + 10) - 5))
      to = from + vec2(F32(rng.float() - 0.5), F32(rng.float() - 0.5)) * F32(grid.columns) / 6
      @draw(Stroke { tool, from, to })
      @pass(45)
    }
  }
}

// Two days of the first bay, with a stroke every three hours. `look` is called every five ticks.
fn after_two_days(look: fn(World)) -> World {
  var world = new(1)
  for k in 0..16 {
    from = bay.sites[k % 7].at + vec2(-3, 4)
    world.apply(Stroke { tool: Tool.all[k % 4], from, to: from + vec2(7, 5) })
    for _ in 0..72 {
      world.advance(5)
      look(world)
    }
  }

  world
}

// ---- Reading a world ----

fn Game.quarters(self) -> List<Int> { @world.report().homes.map(home => home.quarters()) }

fn World.reading_at(self, at: Vec2) -> Reading { @reading(cell_at(@flat, at)) }

fn World.cubic_meters_charted(self) -> F64 { @chart(:mud).sum(meters => F64(meters) * 16) }

fn World.cubic_meters_added(self) -> F64 { F64(@report().mud.added_to_bed) * 16 / 1e6 }

fn World.way_of(self, name: Str) -> Way {
  var guide = Pilot()
  @way(bay.sites.find_where(site => site.name == name) else panic("no such house"), edit guide)
}

fn World.marks_of(self, way: Way) -> List<(Int, Int, Int)> {
  way.marks.map(mark => (mark.cell % 192, mark.cell / 192, @reading(mark.cell).water))
}

fn World.fingerprint(self) -> (Int, Int, Int, List<Int>) {
  bed = @flat.mud.bed
  weighted = List.filled_by(bed.size, cell => cell * bed[cell]).sum()
  (weighted, @flat.mud.to_sea, @bundles, @report().homes.map(home => home.quarters()))
}

fn World.look_at_everything(self, edit guide: Pilot) {
  turn = @flat.now / 5
  _ = @chart(ChartKind.all[turn % 3])
  _ = @reading(turn)
  if turn % 3 == 0 { _ = @way(turn / 9 % 7, edit guide) }
}

// ---- Whole games ----

// A stroke's ends are in eighths of a cell, from a little outside the cove's corner.
type Move = draw(Tool, [u8; 4]) | wait(u8) | undo
type Moves = List<Move> where it.size <= 24

test "whatever is drawn in a cove, and whenever, its rules hold" (moves: Moves) {
  set_time_limit(120s)
  var game = Game(cove())
  game.pass(1440)
  for move in moves {
    match move {
      :draw(tool, ends) => {
        (from, to) = (vec2(F32(ends[0]), F32(ends[1])), vec2(F32(ends[2]), F32(ends[3])))
        game.draw(Stroke { tool, from: from / 8 - 2, to: to / 8 - 2 })
      }
      :wait(ticks) => game.pass(ticks)
      :undo => _ = game.undo()
    }
  }

  game.pass(60)
}

test "the rules hold for a hundred days in a cove, as the sea rises over its land" {
  set_time_limit(480s)
  var game = Game(cove())
  game.scribble(200, 1)
  expect game.cargoes > 20 and game.hauls > 0 and game.world.flat.water.depth[0] > 0
}

test "the rules hold in new bays, under strokes of all four tools" {
  set_time_limit(480s)
  seed = each(2, 4711, 1_000_001)
  var game = Game(new(seed))
  game.scribble(2, seed)
  expect game.cargoes > 0 and game.reach.yeses.all(quarters => 0 < quarters < 48)
  expect not game.world.flat.screens.is_empty()
}

test "the rules hold in a whole bay through three storms, while its first screens rot" {
  set_time_limit(900s)
  var game = Game(new(77))
  game.scribble(18, 77)
  expect game.cargoes > 20

  // Nine days have gone by, and a screen lasts for eight.
  days_old = game.world.flat.screens.map(screen => (game.world.flat.now - screen.set_at) / 2880)
  expect days_old.max() == 7
}

// ---- The rake ----

test "raking 30 cells south from Curlew takes 15 cm from 132 cells, for 132 bundles" {
  set_time_limit(240s)
  var quick = at_first_high_water(), slow = at_first_high_water()
  cuts = quick.rake_through([curlew, curlew + vec2(0, 30)])
  expect cuts.size == 132 and cuts.all((_, grains) => grains == 150_000)
  expect slow.rake_through(List.filled_by(21, k => curlew + vec2(0, F32(k) * 1.5))) == cuts
  expect (quick.bundles, slow.bundles) == (2368, 2368)
}

test "raking there and back in one press takes 30 cm from the middle of the line" {
  set_time_limit(240s)
  var world = at_first_high_water()
  cuts = world.rake_through([curlew, curlew + vec2(0, 34), curlew])
  expect cuts.get(bay.grid.cell(71, 83)) == 300_000
}

test "the last 20 bundles rake the southern end of a northward drag, and then nothing is raked" {
  set_time_limit(240s)
  var world = at_first_high_water()
  world.bundles = 20
  cuts = world.rake_through([curlew + vec2(0, 30), curlew])
  expect cuts.size == 20 and cuts.all((cell, _) => cell / 192 >= 94) and world.bundles == 0
  expect world.rake_through([curlew + vec2(0, 30), curlew]).is_empty()
}

// ---- Screens, routes and canoes ----

test "a house that's fenced in has no hours, dots or cargo, until a side is cut" {
  set_time_limit(480s)
  var game = Game(new(1))
  corners = each(square, diamond)
  game.fence(curlew, corners)
  for _ in 0..2880 {
    game.pass(1)
    house = game.world.village.houses[2]
    expect house.route.is_empty() and house.canoe.errand == :at_home
  }

  expect game.quarters().map(quarters => quarters == 0) == List.filled_by(7, k => k == 2)
  game.draw(Stroke { tool: :sickle, from: curlew + corners[2], to: curlew + corners[3] })
  game.pass(570)
  expect not game.world.report().homes[2].trail.is_empty()
}

test "a fence round the market cuts off every house, until it has rotted" {
  set_time_limit(900s)
  var game = Game(new(1))
  game.fence(bay.market, square)
  game.pass(2880)
  expect game.quarters() == [0; 7] and game.cargoes == 0

  // High water reaches the furthest houses a little late.
  game.world.advance(8 * 2880 + 630)
  expect game.world.flat.screens.is_empty() and has_routes(game.world) == [true; 7]
}

test "the dots go round a new screen at the next tick, and the quarter still counts" {
  set_time_limit(240s)
  var game = Game(at_first_high_water())
  game.pass(10)
  cell = game.world.village.houses[2].route[20]
  across = bay.grid.center(cell)
  game.draw(Stroke { tool: :screen, from: across - vec2(2, 0), to: across + vec2(2, 0) })
  game.pass(1)
  trail = game.world.report().homes[2].trail
  expect not trail.is_empty() and trail.all(dot => (dot - across).length() > 1.5)
  game.pass(19)
  expect game.world.village.houses[2].reach.was(0)
}

test "reeds don't close a route" {
  set_time_limit(240s)
  var game = Game(at_first_high_water())
  for cell in 0..bay.grid.size() { game.world.flat.plant(cell, 1000) }
  game.pass(30)
  teal = game.world.village.houses[3]
  expect teal.route.count(cell => game.world.flat.stands[cell].stems == 1000) > 10
  expect teal.reach.was(0)
}

test "a screen on the house or the market closes it, to the very tick when it has rotted" {
  set_time_limit(240s)
  var game = Game(sound())
  game.pass(45)
  at = each(vec2(8.5, 2.5), vec2(8.5, 25.5))
  game.draw(Stroke { tool: :screen, from: at, to: at })
  game.pass(1)
  expect has_routes(game.world) == [false]
  game.pass(8 * 2880 - 2)
  cell = cell_at(game.world.flat, at)
  expect game.world.flat.navigable_depths()[cell] == 0
  game.pass(1)
  expect game.world.flat.navigable_depths() == game.world.flat.water.depth
  game.pass(15)
  expect has_routes(game.world) == [true]
}

test "a canoe goes round a screen, but one that's shut in waits and is hauled home empty" {
  var game = Game(sound())
  game.pass(230)
  canoe = copy game.world.village.houses[0].canoe
  expect canoe.errand == :homebound and canoe.cell / 16 > 15
  is_shut_in = each(true, false)
  game.draw(Stroke {
    tool: :screen,
    from: vec2(if is_shut_in { 0 } else { 3 }, 10),
    to: vec2(16, 10),
  })

  game.pass(if is_shut_in { 1440 } else { 200 })
  expect (game.world.village.houses[0].canoe.cell == canoe.cell) == is_shut_in
  if is_shut_in { game.pass(150) }
  expect game.world.village.houses[0].canoe.cell == cell_at(game.world.flat, vec2(8.5, 2.5))
  expect (game.hauls, game.world.bundles - 2500 + 12 * game.world.flat.screens.size)
    == if is_shut_in { (1, 0) } else { (0, 80) }
}

test "a line of screens has no gap, at any angle or speed" (ends: [u8; 2], stops: List<u8>) {
  var world = sound()
  (from, to) = (vec2(0, F32(ends[0]) / 14 + 5), vec2(16, F32(ends[1]) / 14 + 5))
  world.drag_through(:screen, with_stops(from, to, stops))
  world.advance(30)
  expect has_routes(world) == [false]
}

test "a fence that's drawn from corner to corner has no gap, however it's turned" (
  turn: u8,
  size: u8,
  is_backward: [Bool; 4],
) {
  var world = sound()
  spoke = shading.direction(F32(turn) / 40) * (2.5 + F32(size) / 50)
  corners = [spoke, spoke.perpendicular(), spoke * -1, spoke.perpendicular() * -1]
  world.village = Village(world.flat.grid, vec2(8, 26), [Site { name: "Far", at: vec2(8, 10) }])
  for k, corner in corners {
    side = [vec2(8, 10) + corner, vec2(8, 10) + corners[(k + 1) % 4]]
    world.drag_through(:screen, if is_backward[k] { side.reversed() } else { side })
  }

  world.advance(30)
  expect has_routes(world) == [false]
}

// ---- The charts and the pilot's way ----

test "a screen takes its cells' hours at once, and they're back once it's cut or has rotted" {
  set_time_limit(240s)
  var world = sound()
  world.advance(1445)
  (at, cell) = (vec2(8.5, 10.5), 10 * 16 + 8)
  world.apply(Stroke { tool: :screen, from: at, to: at })
  expect world.reading(cell) is Reading { water: 0, is_screened: true, .. }
  world.advance(8 * 2880 - 1)
  expect world.reading(cell).water == 0 and world.reading(cell + 16).water == 48
  if each(true, false) {
    world.apply(Stroke { tool: :sickle, from: at, to: at })
  } else {
    world.advance(1)
  }

  expect world.reading(cell) is Reading { water: 48, is_screened: false, .. }
}

test "on day 5 two houses have waves, and the Mud chart adds up, before and after a tap of the rake" {
  set_time_limit(480s)
  var world = on_day(5)
  readings = bay.sites.map(site => world.reading_at(site.at))
  expect readings.map(reading => reading.waves) == [0, 0, 39, 0, 35, 0, 0]
  expect (readings[2].risen + 1_100_000).abs() < 10_000
  expect (readings[1].risen - 470_000).abs() < 10_000
  expect world.cubic_meters_added() < 0
  expect (world.cubic_meters_charted() - world.cubic_meters_added()).abs() < 0.01

  world.advance(720)
  sea = vec2(100, 112)
  before = world.reading_at(sea)
  world.apply(Stroke { tool: :rake, from: sea, to: sea })
  expect world.reading_at(sea) == Reading { ..before, risen: before.risen - 150_000 }
  expect (world.cubic_meters_charted() - world.cubic_meters_added()).abs() < 0.01
}

test "as the game opens, Bittern's way is 26¼ h short, and Heron's has no marks" {
  set_time_limit(240s)
  var world = new(1)
  world.advance(each(0, 29))
  (bittern, heron) = (world.way_of("Bittern"), world.way_of("Heron"))
  expect (bittern.cells.size, bittern.shortfall) == (111, 105)
  expect (bittern.tightest, bittern.least_quarters) == (30 * 192 + 62, 10)
  expect heron.marks.is_empty() and heron.least_quarters == 24
}

test "on day 5 Bittern's way has three marks, Egret's six, and Curlew's none until it's fenced in" {
  set_time_limit(480s)
  var world = on_day(5), guide = Pilot()
  (bittern, egret) = (world.way_of("Bittern"), world.way_of("Egret"))
  expect world.marks_of(bittern) == [(62, 30, 2), (63, 30, 8), (64, 30, 21)]
  expect (bittern.cells.size, bittern.shortfall, bittern.tightest) == (97, 41, 30 * 192 + 62)
  expect (egret.marks.size, egret.shortfall) == (6, 58)
  open = world.way(2, edit guide)
  expect (open.cells.size, open.marks.size, open.least_quarters) == (50, 0, 34)

  fence = (square + [square[0]]).map(corner => curlew + corner)
  for k in 0..4 { world.drag_through(:screen, fence[k..k + 2]) }
  fenced = world.way(2, edit guide)
  expect fenced.marks.map(mark => mark.is_screened) == [true, true]
  expect world.marks_of(fenced).all(mark => mark.2 == 0) and fenced.shortfall == 48
  expect bay.grid.are_neighbors(fenced.marks[0].cell, fenced.marks[1].cell)
  world.drag_through(:sickle, fence)
  expect world.way(2, edit guide) == open
}

test "raking Bittern's marks on five ebbs gives it over 5 h, for under 150 bundles" {
  set_time_limit(480s)
  var world = on_day(5), spent = 0
  expect world.report().homes[1].quarters() == 2
  world.advance(720 + 120)
  for _ in 0..5 {
    bundles = world.bundles
    for mark in world.way_of("Bittern").marks {
      world.drag_through(:rake, [bay.grid.center(mark.cell); 2])
    }

    spent += bundles - world.bundles
    world.advance(1440)
  }

  expect world.report().homes[1].quarters() > 20 and 0 < spent < 150
}

test "on day 12 Snipe is held back by a cell to its southwest, and Avocet's way has no marks" {
  set_time_limit(900s)
  world = on_day(12)
  (homes, snipe) = (world.report().homes, world.way_of("Snipe"))
  expect homes[5].quarters() == 14 and world.reading_at(homes[5].at).water == 19
  expect (snipe.shortfall, snipe.least_quarters) == (52, 14)
  expect 122 < snipe.tightest % 192 < 128 and 36 < snipe.tightest / 192 < 42
  expect homes[4].standing == :abandoned and homes[4].quarters() == 31
  expect world.way_of("Avocet").marks.is_empty()
}

test "the same play gives the marsh that it gave before there were charts, whatever is looked at" {
  set_time_limit(480s)
  var guide = Pilot()
  plain = after_two_days(_ => {})
  watched = after_two_days(world => world.look_at_everything(edit guide))
  expect watched.flat.mud == plain.flat.mud and watched.report() == plain.report()
  expect plain.fingerprint()
    == (970_772_406_827_042, 12_765_883_535, 3314, [26, 7, 27, 22, 26, 17, 16])
}

// ---- Undo ----

test "a planting that's undone leaves the game as if no tool had been used, even two days on" {
  set_time_limit(480s)
  var world = new(1), untouched = new(1)
  world.plant_east_of_teal()
  expect world.bundles == 2402
  expect world.undo() == Undone { tool: :reeds, gain: 98, is_whole: true } and world.bundles == 2500
  passed = bay.grid.cells_near(teal_cell, teal_cell + vec2(10, 0), 3.2)
  expect passed.count(cell => world.flat.stands[cell].stems > 0) == 9

  world.advance(2 * 2880)
  untouched.advance(2 * 2880)
  expect world.flat == untouched.flat and world.report() == untouched.report()
}

test "cuttings from noon are pulled at 18:00, and the cargo, the hours and the clock are kept" {
  set_time_limit(240s)
  var world = at_first_high_water()
  world.plant_east_of_teal()
  expect world.bundles == 2500 - 95
  world.advance(720)
  (before, reedy) = (world.report(), living(world.flat))
  expect before.bundles == 2485
  expect world.undo() == Undone { tool: :reeds, gain: 95, is_whole: true }
  expect living(world.flat) == reedy - 95 and world.report() == Report { ..before, bundles: 2580 }
}

test "Undo is on offer from a drag's release until a tide has passed, and only once" {
  var world = cove()
  expect not world.can_undo() and world.undo() is none
  world.drag_through(:reeds, [vec2(3, 10); 2])
  world.apply(Stroke { tool: :reeds, from: vec2(12, 10), to: vec2(12, 10), is_held: true })
  world.advance(100)
  expect not world.can_undo() and world.undo() is none
  world.apply(Stroke { tool: :reeds, from: vec2(12, 10), to: vec2(12, 10) })

  // No reeds take in the sea, so this drag doesn't start the twelve hours again.
  world.advance(1000)
  world.drag_through(:reeds, [vec2(8, 27); 2])
  ticks = each(1410, 1439, 1440)
  world.advance(ticks - 1000)
  expect world.can_undo() == (ticks < 1440) and (world.undo() is none) == (ticks == 1440)
  expect not world.can_undo() and world.undo() is none
  expect world.flat.stands[10 * 16 + 3].stems > 0
  expect (world.flat.stands[10 * 16 + 12].stems > 0) == (ticks == 1440)
}

test "mown reeds stand again, and what they earned is repaid, which is nothing with a full store" {
  set_time_limit(480s)
  (day, cells, before, after) = each((1, 92, 2500, 2586), (5, 113, 4000, 4000))
  var world = on_day(day)
  (flat, reedy) = (copy world.flat, living(world.flat))
  world.drag_through(:sickle, [bittern_cell + vec2(0, -10), bittern_cell + vec2(20, -10)])
  expect (reedy - living(world.flat), world.bundles) == (cells, after)
  expect world.undo() == Undone { tool: :sickle, gain: before - after, is_whole: true }
  expect world.flat == flat and world.bundles == before
}

test "screens that are undone give their cells' hours back, and nothing to a full store" {
  set_time_limit(480s)
  var world = on_day(5), guide = Pilot()
  world.drag_through(:screen, [vec2(67.5, 71.5), vec2(75.5, 71.5)])
  expect (world.flat.screens.size, world.bundles) == (4, 3952)
  world.advance(1200)
  cells = world.flat.screens.flat_map(screen => screen.cells(bay.grid))
  (screened, detour) = (world.chart(:water), world.way(2, edit guide))
  expect world.bundles == 4000 and cells.all(cell => screened[cell] == 0)

  expect world.undo() == Undone { tool: :screen, gain: 0, is_whole: true }
  expect world.flat.screens.is_empty() and world.bundles == 4000
  water = world.chart(:water)
  expect cells.all(cell => water[cell] == F32(world.flat.logbook.water[cell].quarters()))
  expect cells.all(cell => water[cell] > 0)
  way = world.way(2, edit guide)
  expect way.cells.any(cell => cells.has(cell)) and not detour.cells.any(cell => cells.has(cell))
}

test "a cut screen comes back and rots when it would have, and after that it stays gone" {
  set_time_limit(900s)
  var world = at_first_high_water()
  sea = bay.market + vec2(20.5, 0.5)
  world.drag_through(:screen, [sea, sea])
  world.advance(8 * 2880 - 720)
  standing = copy world.flat.screens
  world.drag_through(:sickle, [sea, sea])
  expect standing.size == 1 and world.flat.screens.is_empty()

  var late = World { flat: world.flat, village: world.village, last_step: world.last_step }
  late.advance(7 * 120)
  expect late.undo() == Undone { tool: :sickle, gain: 0, is_whole: false }
  expect late.flat.screens.is_empty()

  world.advance(3 * 120)
  expect world.undo() == Undone { tool: :sickle, gain: 0, is_whole: true }
  world.advance(3 * 120 - 1)
  expect world.flat.screens == standing and world.reading_at(sea).is_screened
  world.advance(1)
  expect world.flat.screens.is_empty()
}

test "a raking that's undone at once gives 39 cells their mud back, and 13 their reeds" {
  set_time_limit(240s)
  var world = at_first_high_water()
  (flat, before, chart, reedy) =
    (copy world.flat, world.report(), world.chart(:mud), living(world.flat))
  cuts = world.rake_through([bittern_cell, bittern_cell + vec2(0, 10)])
  expect cuts.size == 39 and cuts.all((_, grains) => grains == 150_000)
  expect (reedy - living(world.flat), world.bundles) == (13, 2461)
  expect world.undo() == Undone { tool: :rake, gain: 39, is_whole: true } and world.bundles == 2500
  expect world.flat == flat and world.report() == before and world.chart(:mud) == chart
}

test "an hour after raking, a cell gets back only what its own water holds, up to its old level" {
  set_time_limit(240s)
  var world = at_first_high_water()
  bed = copy world.flat.mud.bed
  cuts = world.rake_through([bittern_cell, bittern_cell + vec2(0, 10)])
  world.advance(120)
  (mud, reedy) = (copy world.flat.mud, living(world.flat))
  undone = world.undo() else panic("Undo is on offer")

  var refilled = 0
  for cell, grains in world.flat.mud.bed {
    hole = if cuts.has(cell) { (bed[cell] - mud.bed[cell]).clamp(0, 150_000) } else { 0 }
    expect grains == mud.bed[cell] + min(hole, mud.afloat[cell])
    expect grains + world.flat.mud.afloat[cell] == mud.bed[cell] + mud.afloat[cell]
    refilled += Int(hole > 0 and grains == mud.bed[cell] + hole)
  }

  expect 0 < refilled < 39 and undone == Undone { tool: :rake, gain: refilled, is_whole: false }
  expect living(world.flat) == reedy + 13 and cuts.any((cell, _) => mud.bed[cell] > bed[cell])
}

test "for weeks in a cove, Undo takes back just what it can of each drag, at any delay" {
  set_time_limit(480s)
  var game = Game(cove()), rng = random.new(17), outcomes = Set<(Tool, Bool)>()
  for k in 0..720 {
    from = vec2(F32(rng.below(16)), F32(rng.below(28)))
    to = from + vec2(F32(rng.float() - 0.5), F32(rng.float() - 0.5)) * 12
    stroke = Stroke { tool: Tool.all[rng.below(4)], from, to }
    if k % 3 == 0 {
      game.draw(stroke)
      continue
    }

    game.world.bundles = 1000
    if game.slip(stroke, [0, 1, 40, 200, 700, 1439][rng.below(6)]) is some(undone) {
      outcomes.add((undone.tool, undone.is_whole))
    }
  }

  // Every tool has been undone wholly, and all but the screens in part.
  expect outcomes.size == 7 and not outcomes.has((:screen, false))
}
