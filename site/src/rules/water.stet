// Shallow water. Each cell has a depth, and water runs through the sides between cells, pushed by
// the slope of its surface and held back by drag. Heights are in meters, and speeds are in cells a
// step.
import ./grid { Grid }

pub const steps_per_tick = 2

const gravity = 0.08

// A film thinner than this doesn't run.
const film = 0.005

// Only this much of the depth flows, so that no wave can cross a cell in one step.
const deepest_flow = 2.0

// The push comes from where the surface is about to be, which calms ripples of a cell or two.
const foresight = 0.8

// The share of its momentum that water keeps in a step. With all of it, a bay sloshes like a bath.
const momentum_kept = 0.997

// Drag is reckoned as if still water crept at this speed.
const creep = 0.01

// What passes through one side of every cell. `volume` is the depth of water that crosses in a
// step.
pub data Currents { velocity: List<F32>, volume: List<F32> }

// `rise` is how much each depth grew in the last step.
pub type Water {
  grid: Grid,
  pub readonly depth: List<F32>,
  pub readonly east: Currents,
  pub readonly south: Currents,
  pub readonly speed: List<F32>,
  rise: List<F32>,
}

// Still water, up to this level.
pub fn Water.new(grid: Grid, ground: [F32], level: F32) -> Water {
  zeros = List.filled(grid.size(), F32(0))
  still = Currents { velocity: zeros, volume: zeros }
  depth = ground.map(height => max(level - height, 0))
  Water { grid, depth, east: still, south: still, speed: zeros, rise: zeros }
}

pub fn Water.tick(edit self, ground: [F32], drag: [F32], sea_level: F32) {
  for _ in 0..steps_per_tick {
    cells = Cells { ground, drag, depth: @depth, speed: @speed, rise: @rise }
    push(edit @east.velocity, edit @east.volume, cells, 1)
    push(edit @south.velocity, edit @south.volume, cells, @grid.columns)
    @close_east_wall()
    @pour()
    for cell in @grid.first_sea_cell()..@grid.size() {
      @depth[cell] = max(sea_level - ground[cell], 0)
      @rise[cell] = 0
    }
  }

  @measure_speeds()
}

data Cells { ground: [F32], drag: [F32], depth: [F32], speed: [F32], rise: [F32] }

inline fn Cells.part(self, first: Int, count: Int) -> Cells {
  Cells {
    ground: @ground[first..][..count],
    drag: @drag[first..][..count],
    depth: @depth[first..][..count],
    speed: @speed[first..][..count],
    rise: @rise[first..][..count],
  }
}

// Works out the current from each cell to the one that's `stride` further on.
simd fn push(edit velocity: [F32], edit volume: [F32], cells: Cells, stride: Int) {
  require volume.size == velocity.size, 0 < stride <= velocity.size

  count = velocity.size - stride
  (near, far) = (cells.part(0, count), cells.part(stride, count))
  for k in 0..count {
    (near_level, far_level) = (near.ground[k] + near.depth[k], far.ground[k] + far.depth[k])
    over_sill = larger(near_level, far_level) - larger(near.ground[k], far.ground[k])
    opening = smaller(larger(over_sill, film), deepest_flow)
    fall = near_level - far_level + foresight * (near.rise[k] - far.rise[k])
    speed = creep + larger(velocity[k].abs(), (near.speed[k] + far.speed[k]) * 0.5)
    resistance = (near.drag[k] + far.drag[k]) * 0.5 * speed
    pushed = velocity[k] * momentum_kept + gravity * fall
    wanted = pushed * opening * opening / (opening + resistance)

    // Each of a cell's four sides may take a quarter of its water, so it's never overdrawn.
    allowed = larger(smaller(wanted, near.depth[k] * 0.25), far.depth[k] * -0.25)
    crossing = if over_sill > film { allowed } else { 0 }
    volume[k] = crossing
    velocity[k] = crossing / opening
  }
}

// The cell after a row's last is the first of the next row, and no water may pass that way.
fn Water.close_east_wall(edit self) {
  for row in 0..@grid.rows {
    cell = @grid.cell(@grid.columns - 1, row)
    (@east.velocity[cell], @east.volume[cell]) = (0, 0)
  }
}

fn Water.pour(edit self) {
  @rise.fill(0)
  add_scaled(edit @rise, @east.volume, -1)
  add_scaled(edit @rise[1..], @east.volume, 1)
  add_scaled(edit @rise, @south.volume, -1)
  add_scaled(edit @rise[@grid.columns..], @south.volume, 1)
  add_scaled(edit @depth, @rise, 1)
}

simd fn add_scaled(edit totals: [F32], amounts: [F32], scale: F32) {
  require totals.size <= amounts.size

  for k in 0..totals.size { totals[k] += amounts[k] * scale }
}

// The top row is land, and its speeds are left at zero.
simd fn Water.measure_speeds(edit self) {
  columns = @grid.columns
  edit speed = @speed[columns..]
  count = speed.size
  (west, east) = (@east.velocity[columns - 1..][..count], @east.velocity[columns..][..count])
  (north, south) = (@south.velocity[..count], @south.velocity[columns..][..count])
  for k in 0..count {
    (across, down) = (west[k] + east[k], north[k] + south[k])
    speed[k] = (across * across + down * down).sqrt() * 0.5
  }
}

// These are quicker than `min` and `max`, which have to look out for NaNs.
pub inline fn smaller(a: F32, b: F32) -> F32 {
  if b < a { b } else { a }
}

pub inline fn larger(a: F32, b: F32) -> F32 {
  if a < b { b } else { a }
}
