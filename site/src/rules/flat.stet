// The tidal flat, where the water, the mud, the waves and the reeds act on one another.
import ./grid { Grid }
import ./mud { Mud, grains_per_meter }
import ./reeds { Stand, Stems }
import ./silt { Conditions }
import ./tide
import ./tide_log { TideLog }
import ./water { Water }
import ./waves

// The level of the rock that the mud lies on.
const bedrock = -4.0

const bare_drag = 0.007
const reed_drag = 1.0

// The bed changes slowly, so it needn't be worked out on every tick.
const ticks_per_reshaping = 5

// `ground`, `cover` and `drag` are worked out from the mud and the reeds.
pub type Flat {
  pub readonly grid: Grid,
  pub readonly now: Int,
  pub readonly mud: Mud,
  pub readonly water: Water,
  pub readonly stands: List<Stand>,
  pub readonly exposure: List<F32>,
  pub readonly ground: List<F32>,
  cover: List<F32>,
  drag: List<F32>,
}

// A bare flat of these heights, with still water at the level that the tide has at that tick.
pub fn Flat.new(grid: Grid, ground: [F32], now: Int = 0) -> Flat {
  bed: List<Size> = ground.map(height => silt.grains((height - bedrock) * grains_per_meter))
  Flat {
    grid,
    now,
    mud: Mud(bed),
    water: Water(grid, ground, tide.level(now)),
    stands: bare_stands(ground, now),
    exposure: List.filled(grid.size(), 0),
    ground,
    cover: List.filled(grid.size(), 0),
    drag: List.filled(grid.size(), bare_drag),
  }
}

// The tide before the first is taken to have covered whatever lay below it.
fn bare_stands(ground: [F32], now: Int) -> List<Stand> {
  levels = List.filled_by(tide.quarters_per_tide, k => {
    tide.level(now - tide.ticks_per_tide + (k + 1) * tide.ticks_per_quarter)
  })

  ground.map(height => {
    var flooding = TideLog()
    for level in levels { flooding.record(level - height > reeds.flood_depth) }
    Stand.bare(flooding)
  })
}

pub fn Flat.tick(edit self) {
  @now += 1
  @water.tick(@ground, @drag, tide.level(@now))
  silt.drift(edit @mud, @grid, @water)
  if @now % ticks_per_reshaping == 0 { @reshape() }
  if @now % tide.ticks_per_quarter == 0 { @grow() }
}

fn Flat.reshape(edit self) {
  waves.roll_in(edit @exposure, @grid, @water.depth, @cover)
  conditions = Conditions {
    ground: @ground,
    cover: @cover,
    exposure: @exposure,
    mean_level: tide.mean_level(@now),
    is_ebb: tide.phase(@now) >= 0.5,
  }

  silt.reshape(edit @mud, @grid, @water, conditions, ticks_per_reshaping)
  for cell, grains in @mud.bed { @ground[cell] = height_of(grains) }
}

fn Flat.grow(edit self) {
  reeds.grow_all(edit @stands, @grid, @water.depth, @water.speed, @now)
  for cell, stand in @stands {
    @cover[cell] = stand.cover()
    @drag[cell] = bare_drag + reed_drag * stand.cover()
  }
}

pub fn Flat.plant(edit self, cell: Int, stems: Stems) { @stands[cell].plant(stems) }

pub fn Flat.mow(edit self, cell: Int) { @stands[cell].clear() }

// Loosens mud for the tide to carry off, along with any reeds in it. Dry land is too hard.
pub fn Flat.stir_up(edit self, cell: Int, grains: Size) {
  if @ground[cell] > tide.mean_level(@now) + tide.amplitude { return }
  @mow(cell)
  @mud.lift(cell, grains)
  @ground[cell] = height_of(@mud.bed[cell])
}

fn height_of(bed: Size) -> F32 { bedrock + F32(bed) / grains_per_meter }
