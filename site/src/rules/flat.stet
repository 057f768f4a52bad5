// The tidal flat, where the water, the mud, the waves and the reeds act on one another.
import shading { Vec2 }
import ./grid { Grid, hair }
import ./logbook { Logbook }
import ./mud { Mud, grains_per_meter }
import ./reeds { Stand, Stems }
import ./screens { Screen }
import ./silt { Conditions }
import ./tide
import ./tide_log { TideLog }
import ./water { Water }
import ./waves

// The level of the rock that the mud lies on.
const bedrock = -4.0

const bare_drag = 0.007
const reed_drag = 1.0
const brush_drag = 3.0

// A screen breaks waves as well as this many times its thickness of reeds.
const brush_shelter = 2.6

// The ebb leaves a film on the mud, and the map shows a flat as dry until it has this much water.
const least_raking_depth = 0.12

// The bed changes slowly, so it needn't be worked out on every tick.
const ticks_per_reshaping = 5

// `ground`, `cover`, `shelter` and `drag` are worked out from the mud, the reeds and the screens.
pub type Flat {
  pub readonly grid: Grid,
  pub readonly now: Int,
  pub readonly mud: Mud,
  pub readonly water: Water,
  pub readonly stands: List<Stand>,
  pub readonly screens: List<Screen> = [],
  pub readonly exposure: List<F32>,
  pub readonly logbook: Logbook,
  pub readonly ground: List<F32>,
  cover: List<F32>,
  shelter: List<F32>,
  drag: List<F32>,
}
  claim @mud.grid == @grid and @ground.size == @mud.bed.size and @stands.size == @mud.bed.size
  // In every cell, the ground stands as high as the ledger says.
  claim every cell, grains in @mud.bed { identical(@ground[cell], height_of(grains)) }
  claim every screen in @screens { screen.lasts(@now) }
  // The flat keeps one ledger for good, and only the tide trades with the sea.
  claim every method { @mud.continues(old @mud) }
  claim every method except [tick] { @mud.has_same_accounts(old @mud) }
  // Only time writes in the logs, or moves the water.
  claim every pub method except [tick] { @is_same_moment(old self) }
  claim every pub method except [tick] { @has_water_for_new_mud(old self) }

// A cell whose water has gained mud has 12 cm of water, and holds no more mud than that is deep.
pub spec fn Flat.has_water_for_new_mud(self, before: Flat) -> Bool {
  every cell, grains in @mud.afloat {
    grains <= before.mud.afloat[cell]
      or (@water.depth.get(cell) is some(depth)
        and depth >= 0.12
        and F64(grains) <= F64(depth) * 1e6)
  }
}

pub spec fn Flat.is_same_moment(self, before: Flat) -> Bool {
  @now == before.now
    and identical(@water, before.water)
    and @logbook == before.logbook
    and @stands.size == before.stands.size
    and every cell, stand in @stands {
      stand.flooding == before.stands[cell].flooding
        and stand.runners == before.stands[cell].runners
    }
    and identical(
      (@exposure, @cover, @shelter, @drag),
      (before.exposure, before.cover, before.shelter, before.drag),
    )
}

// A bare flat of these heights, with still water at the level that the tide has at that tick.
pub fn Flat.new(grid: Grid, heights: [F32], now: Int = 0) -> Flat {
  bed: List<Size> = heights.map(height => silt.grains((height - bedrock) * grains_per_meter))
  ground = bed.map(height_of)
  still = Water(grid, ground, tide.level(now))
  Flat {
    grid,
    now,
    mud: Mud(grid, bed),
    logbook: Logbook(still.depth),
    water: still,
    stands: bare_stands(ground, now),
    exposure: List.filled(grid.size(), 0),
    ground,
    cover: List.filled(grid.size(), 0),
    shelter: List.filled(grid.size(), 0),
    drag: List.filled(grid.size(), bare_drag),
  }
}

// The tide before the first is taken to have covered whatever lay below it.
fn bare_stands(ground: [F32], now: Int) -> List<Stand> {
  levels = List.filled_by(tide.quarters_per_tide, k => {
    tide.level(now - tide.ticks_per_tide + (k + 1) * tide.ticks_per_quarter)
  })

  ground.map(height => {
    var flooding = TideLog()
    for level in levels { flooding.record(level - height > reeds.flood_depth) }
    Stand.bare(flooding)
  })
}

pub fn Flat.tick(edit self) {
  claim @now == old @now + 1 and @stands.size == old @stands.size

  // Every quarter of an hour, and at no other time, each stand meets its own cell's water.
  claim if @now % 30 != 0 { @stands == old @stands }
  claim if @now % 30 == 0 {
    every cell, stand in @stands {
      stand.has_lived_through((old @stands)[cell], @water.depth[cell], @water.speed[cell])
    }
  }

  claim @logbook.follows(old @logbook, @now, @water.depth, @exposure)

  @now += 1
  @screens.retain(screen => not screen.has_rotted(@now))
  @water.tick(@ground, @drag, tide.level(@now))
  silt.drift(edit @mud, @water)
  if @now % ticks_per_reshaping == 0 { @reshape() }
  if @now % tide.ticks_per_quarter == 0 { @grow() }
  @logbook.tick(@now, @water.depth, @exposure)
}

fn Flat.reshape(edit self) {
  waves.roll_in(edit @exposure, @grid, @water.depth, @shelter)
  conditions = Conditions {
    ground: @ground,
    cover: @cover,
    exposure: @exposure,
    mean_level: tide.mean_level(@now),
    is_ebb: tide.phase(@now) >= 0.5,
  }

  silt.reshape(edit @mud, @water, conditions, ticks_per_reshaping)
  for cell, grains in @mud.bed { @ground[cell] = height_of(grains) }
}

fn Flat.grow(edit self) {
  reeds.grow_all(edit @stands, @grid, @water.depth, @water.speed, @now)
  brush = screens.brush(@screens, @grid, @now)
  for cell, stand in @stands {
    @cover[cell] = max(stand.cover(), brush[cell])
    @shelter[cell] = stand.cover() + brush_shelter * brush[cell]
    @drag[cell] = bare_drag + reed_drag * stand.cover() + brush_drag * brush[cell]
  }
}

pub spec fn Flat.is_closed(self, cell: Int) -> Bool {
  any screen in @screens { screen.closes(cell, @grid, @now) }
}

// How much of each cell's water a canoe can use.
pub fn Flat.navigable_depths(self) -> List<F32> {
  claim result.size == @water.depth.size
  claim every cell, depth in result {
    if @is_closed(cell) { depth == 0 } else { identical(depth, @water.depth[cell]) }
  }

  var depths = copy @water.depth
  for screen in @screens { close_off(edit depths, screen.cells(@grid)) }
  depths
}

fn close_off(edit depths: [F32], cells: [Int]) {
  claim every cell, depth in depths {
    if cells.has(cell) { depth == 0 } else { identical(depth, (old depths)[cell]) }
  }

  for cell in cells { depths[cell] = 0 }
}

pub fn Flat.has_screen_in(self, cell: Int) -> Bool {
  claim result == @is_closed(cell)

  @screens.any(screen => screen.cells(@grid).has(cell))
}

pub fn Flat.closed_cells(self) -> List<Bool> {
  claim result.size == @grid.columns * @grid.rows
  claim every cell, is_closed in result { is_closed == @is_closed(cell) }

  var closed = List.filled(@grid.size(), false)
  for screen in @screens {
    for cell in screen.cells(@grid) { closed[cell] = true }
  }

  closed
}

// Each cell's hours, in quarters. A screen hides them for as long as it stands.
pub fn Flat.open_quarters(self) -> List<Int> {
  claim result.size == @grid.columns * @grid.rows
  claim every cell, quarters in result {
    0 <= quarters <= 48
      and quarters == if @is_closed(cell) { 0 } else { @logbook.water[cell].quarters() }
  }

  closed = @closed_cells()
  List.filled_by(closed.size, cell => if closed[cell] {
    0
  } else {
    @logbook.water[cell].quarters()
  })
}

pub fn Flat.plant(edit self, cell: Int, stems: Stems) { @stands[cell].plant(stems) }

pub fn Flat.mow(edit self, cell: Int) { @stands[cell].clear() }

pub fn Flat.restore_reeds(edit self, cell: Int, stems: Stems) -> Bool {
  @stands[cell].restore(stems)
}

// Loosens mud for the tide to carry off, along with any reeds in it. Dry land is too hard, and
// the water takes up no more mud than its own depth. Returns whether the cell gave any.
pub fn Flat.stir_up(edit self, cell: Int, grains: Size) -> Bool {
  claim result == (@mud.bed[cell] < old @mud.bed[cell])
  claim every other, left in @mud.bed {
    0 <= (old @mud.bed)[other] - left <= if other == cell { grains } else { 0 }
  }

  if @is_dry_land(cell) { return false }
  @mow(cell)
  if @water.depth[cell] < least_raking_depth { return false }
  capacity = (F64(@water.depth[cell]) * grains_per_meter).to_int_clamped(0, 1_000_000_000)
  before = @mud.bed[cell]
  @mud.lift(cell, (capacity - @mud.afloat[cell]).clamp(0, grains))
  @ground[cell] = height_of(@mud.bed[cell])
  @mud.bed[cell] < before
}

// Drops up to this many grains from a cell's own water back onto its bed.
pub fn Flat.fill_in(edit self, cell: Int, grains: Size) {
  @mud.settle(cell, grains)
  @ground[cell] = height_of(@mud.bed[cell])
}

// Returns false if the screen's middle is on dry land or off the map.
pub fn Flat.set_screen(edit self, from: Vec2, to: Vec2) -> Bool {
  middle = from.mix(to, 0.5) + hair
  cell = @grid.nearest_cell(middle)
  if @is_dry_land(cell) or (@grid.center(cell) - middle).length() > 1 { return false }
  @screens.push(Screen { from, to, set_at: @now })
  true
}

// Moves the far end of the screen that was set last. Once that has rotted, so have all the others.
pub fn Flat.stretch_screen(edit self, to: Vec2) {
  if not @screens.is_empty() { @screens[@screens.size - 1].to = to }
}

// Returns the screens that it pulled.
pub fn Flat.pull_screens(edit self, from: Vec2, to: Vec2, radius: F32) -> List<Screen> {
  pulled = @screens.filter(screen => not screen.is_clear_of(from, to, radius))
  @screens.retain(screen => screen.is_clear_of(from, to, radius))
  pulled
}

// Leaves just these screens standing, apart from any that have rotted by now.
pub fn Flat.restore_screens(edit self, earlier: [Screen]) {
  claim if earlier.all(screen => screen.lasts(@now)) { identical(@screens, earlier) }

  @screens = earlier.filter(screen => not screen.has_rotted(@now))
}

fn Flat.is_dry_land(self, cell: Int) -> Bool {
  @ground[cell] > tide.mean_level(@now) + tide.amplitude
}

fn height_of(bed: Size) -> F32 {
  // A grain is a micron, and the rock is four meters down. Rounding costs under 0.02 mm.
  claim if bed <= 50_000_000 { (F64(result) - (F64(bed) / 1e6 - 4)).abs() <= 0.00002 }

  bedrock + F32(bed) / grains_per_meter
}
