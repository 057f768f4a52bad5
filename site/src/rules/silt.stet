// How much mud the water carries, drops and scours away. The ledger does the moving.
import shading { smoothstep }
import ./mud { Mud, grains_per_meter }
import ./water { Water, larger, smaller, steps_per_tick }

// The meters of mud in each meter of sea water. Like the rates below it's far more than nature's,
// so that a creek takes days to form and not decades.
const sea_muddiness = 0.09

// The rates are for one tick.
const sinking_speed = 0.004
const trapping = 2.0
const current_scour = 0.04
const wave_scour = 0.0003
const bare_slumping = 0.0003
const wave_slumping = 0.003
const rooted_slumping = 0.00005

// The bed bears this much stress unharmed, and any more than the most does no further harm.
const bearable_stress = 0.0007
const most_stress = 0.02

// The bed is sandier toward the sea, and bears this much more for the square of its row. Without
// that the tide would strip the whole mouth of the bay, and not just cut where it's squeezed.
const sandiness = 0.000003

// What the bed is like, and what's happening to it. `cover` runs from 0 for bare mud to 1 for thick
// reeds or brush, and `exposure` is the share of the sea's waves that arrives.
pub data Conditions { ground: [F32], cover: [F32], exposure: [F32], mean_level: F32, is_ebb: Bool }

pub inline fn grains(amount: F32) -> Size { amount.to_int_clamped(0, 1_000_000_000) }

// Moves the mud that's afloat along with a tick's worth of water.
pub fn drift(edit mud: Mud, water: Water) {
  claim mud.continues(old mud) and mud.bed == old mud.bed

  grid = mud.grid
  for row in 0..grid.rows - 1 {
    for column in 0..grid.columns {
      cell = grid.cell(column, row)
      if column + 1 < grid.columns {
        carry(edit mud, water.depth, cell, cell + 1, water.east.volume[cell])
      }

      carry(edit mud, water.depth, cell, cell + grid.columns, water.south.volume[cell])
    }
  }

  for cell in grid.first_sea_cell()..grid.size() {
    mud.trade_with_sea(cell, grains(water.depth[cell] * sea_muddiness * grains_per_meter))
  }
}

inline fn carry(edit mud: Mud, depth: [F32], near: Int, far: Int, volume: F32) {
  proved require mud.grid.share_a_side(near, far)

  if volume == 0 { return }
  (from, to) = if volume > 0 { (near, far) } else { (far, near) }
  share = volume.abs() * steps_per_tick / larger(depth[from], 0.01)
  mud.carry(from, to, grains(F32(mud.afloat[from]) * share))
}

// Settles, scours and slumps the bed wherever it's wet, by this many ticks' worth.
pub fn reshape(edit mud: Mud, water: Water, bed: Conditions, ticks: F32) {
  claim mud.has_same_accounts(old mud)

  grid = mud.grid
  for cell in 0..grid.first_sea_cell() {
    depth = water.depth[cell]
    if depth < 0.01 { continue }
    settled = F32(mud.afloat[cell]) * settling_share(depth, bed.cover[cell])
    row = F32(cell) / F32(grid.columns)
    force = current_force(depth, water.speed[cell], row, bed.is_ebb)
      + wave_force(depth, bed.exposure[cell], F32(grid.rows) - row)
    scoured = force * bed.looseness(cell) * smoothstep(0.005, 0.05, depth) * grains_per_meter
    mud.settle(cell, grains(settled * ticks))
    mud.lift(cell, grains(scoured * ticks))
    slump(edit mud, bed, cell, cell + grid.columns, ticks)
    if (cell + 1) % grid.columns != 0 { slump(edit mud, bed, cell, cell + 1, ticks) }
  }
}

// Cover traps mud. Little settles from thin water, so a marsh levels off short of high tide.
inline fn settling_share(depth: F32, cover: F32) -> F32 {
  sinking_speed * (1 + trapping * cover) * smoothstep(0.32, 0.7, depth) / depth
}

// The meters of loose mud that the current lifts in a tick.
inline fn current_force(depth: F32, speed: F32, row: F32, is_ebb: Bool) -> F32 {
  // As in a real marsh, it's the ebb that does most of the cutting.
  stress = speed * speed * (1 + 0.5 / (depth + 0.1)) * (if is_ebb { 1 } else { 0.3 })
  excess = stress - bearable_stress - sandiness * row * row
  current_scour * smaller(larger(excess, 0), most_stress)
}

// The same for waves. The surf near the open sea keeps the bay's mouth from silting up.
inline fn wave_force(depth: F32, exposure: F32, rows_from_sea: F32) -> F32 {
  surf = 1 + 4 * smoothstep(26, 4, rows_from_sea)
  wave_scour * surf * exposure * exposure / (0.5 + depth)
}

// Roots bind the surface, and the mud is packed harder the deeper it lies.
inline fn Conditions.looseness(self, cell: Int) -> F32 {
  (1 - 0.85 * @cover[cell]) * smoothstep(-2.4, -0.6, @ground[cell] - @mean_level)
}

// Mud creeps downhill, and waves smooth it flat. Only roots can hold up the steep bank of a creek.
inline fn slump(edit mud: Mud, bed: Conditions, near: Int, far: Int, ticks: F32) {
  proved require mud.grid.share_a_side(near, far)

  roots = larger(bed.cover[near], bed.cover[far])
  bare = bare_slumping + wave_slumping * bed.exposure[near] * bed.exposure[near]
  rate = bare * (1 - roots) + rooted_slumping * roots
  drop = bed.ground[near] - bed.ground[far]
  (from, to) = if drop > 0 { (near, far) } else { (far, near) }

  // Turf holds the land that's above the tides.
  if bed.ground[from] > bed.mean_level + 1.2 { return }
  mud.slide(from, to, grains(drop.abs() * rate * ticks * grains_per_meter))
}
