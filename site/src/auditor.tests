// The auditor, who plays a world for the tests and holds it to the README's rules at every step. It
// checks by plain means of its own, so what looks like a copy of the code must stay apart from it.
import shading { vec2 }
import ./plain_model { Diary, brush_of, cell_at, joined_to_market }
import ./report { Home }
import ./rules/flat { Flat }
import ./rules/pilot { Pilot }
import ./rules/tide
import ./rules/tools { Stroke }
import ./rules/undo { Undone }
import ./rules/village { House }
import ./world { World }

// `opening_mud` is what the bay would hold if it had never traded with the sea. `has_held` says
// whose way has been open for all of this quarter, and `last_paddled` has a tick for each canoe.
// `shallowest` is each cell's least depth in this quarter, which is unknown for the first.
pub type Game {
  pub world: World,
  opening_mud: Int,
  flooding: Diary,
  pub readonly reach: Diary,
  water: Diary,
  waves: Diary,
  opening_bed: List<Size>,
  shallowest: List<F32>? = none,
  guide: Pilot = Pilot(),
  has_held: List<Bool>,
  last_paddled: List<Int>,
  is_laden: List<Bool>,
  pub readonly cargoes: Int = 0,
  pub readonly hauls: Int = 0,
}

pub fn Game.new(take world: World) -> Game {
  houses = world.village.houses.size
  Game {
    opening_mud: accounted_mud(world.flat),
    flooding: Diary(world.flat.stands.size),
    reach: Diary(houses),
    water: Diary(world.flat.stands.size),
    waves: Diary(world.flat.stands.size),
    opening_bed: world.flat.mud.opening_bed,
    has_held: has_routes(world),
    last_paddled: List.filled(houses, -9999),
    is_laden: world.village.houses.map(house => house.canoe.errand == :homebound),
    world: take world,
  }
}

pub fn Game.draw(edit self, stroke: Stroke) {
  (bed, bundles) = (copy @world.flat.mud.bed, @world.bundles)
  @world.apply(stroke)
  @audit_map()
  if stroke.tool != :rake { return }
  cuts = cuts_since(@world, bed)
  expect bundles - @world.bundles == cuts.size and cuts.all((_, grains) => 0 < grains <= 150_000)
}

pub fn Game.undo(edit self) -> Undone? {
  (flat, bundles) = (copy @world.flat, @world.bundles)
  undone = @world.undo()
  @audit_map()
  expect @world.bundles - bundles == (undone?.gain else 0)
  expect undone is not none or @world.flat == flat
  undone
}

pub fn Game.pass(edit self, ticks: Int) {
  for _ in 0..ticks {
    (before, bundles, cargoes) = (copy @world.village.houses, @world.bundles, @cargoes)
    @world.advance(1)
    brush = brush_of(@world.flat)
    for k, house in before {
      audit_route(@world, @world.village.houses[k], brush)
      @audit_canoe(k, house, brush)
    }

    @sound_cells()
    expect bundles <= @world.bundles <= bundles + 80 * (@cargoes - cargoes)
    if @world.flat.now % 30 == 0 {
      @flooding.write(@world.flat.water.depth.map(depth => depth > 0.25))
      @audit_cells()
      @audit_hours()
      if @world.flat.now % 180 == 0 { @audit_charts() }
    } else if has_routes(@world) != @has_held {
      // An audited route shows that a way is open, so only a change needs a flood fill.
      for k, is_open in open_ways(@world) { @has_held[k] = @has_held[k] and is_open }
    }

    expect has_routes(@world) == @has_held
  }
}

fn Game.audit_map(edit self) {
  @audit_cells()
  @audit_charts()
  @audit_way(0)
}

// This goes by what the page is given for each cell.
fn Game.audit_cells(self) {
  (flat, numbers) = (@world.flat, @world.survey())
  expect accounted_mud(flat) == @opening_mud
  expect numbers.all(number => number.is_finite())
  for cell, grains in flat.mud.bed {
    [ground, depth, reeds, habitable] = numbers[cell * 8..][..4] else panic("that's four numbers")
    expect (F64(ground) - (F64(grains) / 1e6 - 4)).abs() < 0.00002
    expect -0.00001 < depth < tide.mean_level(flat.now) + 5.5
    if @flooding.is_full() {
      is_in_range = 30 <= @flooding.yeses[cell] * 15 <= 450
      expect (habitable == 1) == is_in_range and (reeds == 0 or is_in_range)
    }
  }
}

fn accounted_mud(flat: Flat) -> Int {
  flat.mud.bed.sum() + flat.mud.afloat.sum() + flat.mud.to_sea - flat.mud.from_sea
}

// How many grains each cell has lost from its bed, for those that have changed.
pub fn cuts_since(world: World, bed: [Size]) -> Map<Int, Int> {
  var cuts = Map<Int, Int>()
  for cell, grains in world.flat.mud.bed {
    if grains != bed[cell] { cuts[cell] = bed[cell] - grains }
  }

  cuts
}

fn Game.sound_cells(edit self) {
  flat = @world.flat
  if flat.now % 30 == 0 {
    if @shallowest is some(depths) { @water.write(depths.map(depth => depth >= 0.4)) }
    @waves.write(flat.exposure.map(share => share > 0.25))
    @shallowest = flat.water.depth
  } else if edit @shallowest is some(depths) {
    for cell, depth in flat.water.depth {
      if depth < depths[cell] { depths[cell] = depth }
    }
  }
}

fn Game.audit_charts(self) {
  (water, waves, mud) = (@world.chart(:water), @world.chart(:waves), @world.chart(:mud))
  brush = brush_of(@world.flat)
  for cell, grains in @world.flat.mud.bed {
    expect (F64(mud[cell]) * 1e6 - F64(Int(grains) - @opening_bed[cell])).abs() < 2
    if @water.is_full() {
      expect water[cell] == if brush[cell] > 0 { 0 } else { F32(@water.yeses[cell]) }
      expect waves[cell] == F32(@waves.yeses[cell])
    }
  }

  expect @world.flat.mud.rises().sum() == @world.report().mud.added_to_bed
  for house in @world.village.houses {
    cell = cell_at(@world.flat, house.site.at)
    expect waves[cell] == F32(house.waves.quarters())
    expect brush[cell] > 0 or water[cell] >= F32(house.reach.quarters())
  }
}

// The same pilot is asked all through a game, so a way that it kept too long would show.
fn Game.audit_way(edit self, house: Int) {
  (flat, way) = (@world.flat, @world.way(house, edit @guide))
  door = cell_at(flat, @world.village.houses[house].site.at)
  market = cell_at(flat, @world.village.market)
  expect way.cells.first() == door and way.cells.last() == market
  for k in 1..way.cells.size {
    expect (flat.grid.center(way.cells[k]) - flat.grid.center(way.cells[k - 1])).length() == 1
  }

  lacks = @world.chart(:water).map(quarters => max(24 - quarters.to_int_clamped(), 0))
  expect way.shortfall == way.cells.sum(cell => lacks[cell])
  expect way.shortfall == least_shortfalls(lacks, flat.grid.columns, market)[door]
  expect way.marks.map(mark => mark.cell) == way.cells.filter(cell => lacks[cell] > 0)
  brush = brush_of(flat)
  expect way.marks.all(mark => mark.is_screened == (brush[mark.cell] > 0))
}

// The least shortfall from each cell to the market, found by sweeping the map until none changes.
fn least_shortfalls(lacks: [Int], columns: Int, market: Int) -> List<Int> {
  var least = List.filled(lacks.size, 1_000_000), has_changed = true
  least[market] = lacks[market]
  while replace(edit has_changed, false) {
    for k in 0..2 * lacks.size {
      cell = if k < lacks.size { k } else { 2 * lacks.size - 1 - k }
      var beside = least[cell]
      if cell % columns > 0 { beside = min(beside, least[cell - 1]) }
      if cell % columns < columns - 1 { beside = min(beside, least[cell + 1]) }
      if cell >= columns { beside = min(beside, least[cell - columns]) }
      if cell + columns < lacks.size { beside = min(beside, least[cell + columns]) }
      if beside + lacks[cell] < least[cell] {
        (least[cell], has_changed) = (beside + lacks[cell], true)
      }
    }
  }

  least
}

fn Game.audit_hours(edit self) {
  homes = @world.report().homes
  @reach.write(@has_held)
  @has_held = open_ways(@world)
  for k, home in homes { audit_drawing(@world, home, @world.village.houses[k]) }
  if not @reach.is_full() { return }
  expect homes.map(home => home.quarters()) == @reach.yeses
  for k, home in homes { expect home.standing != :thriving or @reach.yeses[k] >= 24 }
}

pub fn has_routes(world: World) -> List<Bool> {
  world.village.houses.map(house => not house.route.is_empty())
}

fn open_ways(world: World) -> List<Bool> {
  joined = joined_to_market(world.flat, world.village.market)
  world.village.houses.map(house => joined[cell_at(world.flat, house.site.at)])
}

// A route's dots lead from its house to the market, and a canoe is drawn gliding just behind its
// cell. One that's home ties up some three cells south of that.
fn audit_drawing(world: World, home: Home, house: House) {
  mooring = if house.canoe.errand == :at_home { vec2(0, 3) } else { vec2(0, 0) }
  expect (home.boat.at - mooring - world.flat.grid.center(house.canoe.cell)).length() < 4
  expect home.trail.is_empty() == house.route.is_empty()
  if home.trail.is_empty() { return }
  stops = [home.at] + home.trail + [world.village.market]
  for k in 1..stops.size { expect (stops[k] - stops[k - 1]).length() < 4 }
}

fn audit_route(world: World, house: House, brush: [F32]) {
  if house.route.is_empty() { return }
  expect house.route.first() == cell_at(world.flat, house.site.at)
  expect house.route.last() == cell_at(world.flat, world.village.market)
  expect world.flat.water.depth[house.route[0]] >= 0.4
  expect house.route.all(cell => brush[cell] == 0)
  for k in 1..house.route.size {
    expect can_paddle(world.flat, house.route[k - 1], house.route[k])
  }
}

fn can_paddle(flat: Flat, from: Int, to: Int) -> Bool {
  columns = flat.grid.columns
  steps = (from % columns - to % columns).abs() + (from / columns - to / columns).abs()
  steps == 1 and flat.water.depth[to] >= 0.4
}

fn Game.audit_canoe(edit self, k: Int, before: House, brush: [F32]) {
  (flat, canoe) = (@world.flat, @world.village.houses[k].canoe)
  is_home = canoe.errand == :at_home
  expect not is_home or canoe.cell == cell_at(flat, before.site.at)
  if canoe.cell != before.canoe.cell {
    is_hauled = before.soundness == 0 or flat.now - @last_paddled[k] > 1440
    expect if is_home { is_hauled } else { can_paddle(flat, before.canoe.cell, canoe.cell) }
    expect is_home or (brush[before.canoe.cell] == 0 and brush[canoe.cell] == 0)
    @last_paddled[k] = flat.now
    @hauls += Int(is_home)
  }

  if canoe.cell == cell_at(flat, @world.village.market) { @is_laden[k] = true }
  if is_home and @is_laden[k] {
    if canoe.cell == before.canoe.cell { @cargoes += 1 }
    @is_laden[k] = false
  }
}

// Makes a drag and undoes it this many ticks later, and checks each cell against the README. It
// goes by the marsh `before` and `after` the drag, and as it is `later`. The store must be far
// from full.
pub fn Game.slip(edit self, stroke: Stroke, ticks: Int) -> Undone? {
  (before, bundles) = (copy @world.flat, @world.bundles)
  @draw(stroke)
  (after, cost) = (copy @world.flat, bundles - @world.bundles)
  if after == before { return none }

  // Under 60 stems can be torn out and replaced by a seedling of 100 in a single tick.
  var has_died = List.filled(after.stands.size, false)
  for _ in 0..ticks {
    stems = @world.flat.stands.map(stand => stand.stems)
    @pass(1)
    for cell, stand in @world.flat.stands {
      if stand.stems == 0 or (stems[cell] < 60 and stand.stems == 100) { has_died[cell] = true }
    }
  }

  later = copy @world.flat
  undone = @undo() else panic("Undo is on offer")

  // Each thing that the drag did has a price, and is taken back or isn't.
  var fates = List<(Int, Bool)>()
  for cell, stand in @world.flat.stands {
    (had, left) = (before.stands[cell].stems, after.stands[cell].stems)
    var stems = later.stands[cell].stems
    if left > had {
      fates.push((1, not has_died[cell]))
      if not has_died[cell] { stems = 0 }
    } else if left < had {
      can_live = 2 <= stand.flooding.quarters() <= 30
      fates.push((-Int(stroke.tool == :sickle and had >= 900), can_live))
      if can_live { stems = max(stems, had) }
    }

    dug = before.mud.bed[cell] - after.mud.bed[cell]
    hole = (before.mud.bed[cell] - later.mud.bed[cell]).clamp(0, dug)
    fill = min(hole, later.mud.afloat[cell])
    if dug > 0 { fates.push((1, hole > 0 and fill == hole)) }
    expect (stand.stems, @world.flat.mud.bed[cell]) == (stems, later.mud.bed[cell] + fill)
  }

  for screen in before.screens + after.screens {
    is_standing = later.now - screen.set_at < 8 * 2880
    expect @world.flat.screens.has(screen) == (is_standing and before.screens.has(screen))
    if not before.screens.has(screen) { fates.push((12, is_standing)) }
    if not after.screens.has(screen) { fates.push((0, is_standing)) }
  }

  gain = fates.filter(fate => fate.1).sum(fate => fate.0)
  expect undone == Undone { tool: stroke.tool, gain, is_whole: fates.all(fate => fate.1) }
  expect min(cost, 0) <= gain <= max(cost, 0)
  undone
}
