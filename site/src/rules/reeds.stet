// Reeds, which live only where the tide covers them for neither too long nor too short a time.
import shading { random }
import ./grid { Grid }
import ./tide_log { TideLog }

// Their range of flooding, in quarters of an hour in each tide.
pub const least_flooding = 2
pub const most_flooding = 30

pub const full_stand = 1000
const seedling = 100

// A current faster than this tears out `torn_stems` in each quarter of an hour.
const tearing_speed = 0.13
const torn_stems = 60

// The chance in each quarter of an hour that runners reach a cell with full stands all round it.
const spreading = 0.018

pub type Stems = Int where 0 <= it <= full_stand

// The reeds of one cell, and the record of when that cell was under water. `runners` counts the
// times that reeds have spread into it, which tells a new stand from one that has died there.
pub type Stand {
  pub readonly stems: Stems,
  pub readonly flooding: TideLog,
  pub readonly runners: Int = 0,
}
  // Reeds survive only where the last tide covered them for half an hour to seven and a half hours.
  claim @stems == 0 or 30 <= @flooding.quarters() * 15 <= 450
  claim every method except [grow] { @flooding == old @flooding }

pub fn Stand.bare(flooding: TideLog) -> Stand { Stand { stems: 0, flooding } }

pub fn Stand.is_habitable(self) -> Bool {
  claim result == (30 <= @flooding.quarters() * 15 <= 450)

  room(@flooding) > 0
}

// How thick the stand is, from 0 to 1.
pub fn Stand.cover(self) -> F32 { F32(@stems) / full_stand }

// A stand thins out as it nears drowning, which gives the player some warning.
fn room(flooding: TideLog) -> Stems {
  quarters = flooding.quarters()
  if quarters < least_flooding or quarters > most_flooding { return 0 }
  min((most_flooding + 1 - quarters) * 250, full_stand)
}

// Brings the stand up to this many stems, or as many as there's room for.
pub fn Stand.plant(edit self, stems: Stems) {
  claim if @is_habitable() and stems > 0 { @stems > 0 }
  claim @stems >= old @stems

  @stems = max(@stems, min(stems, room(@flooding)))
}

fn Stand.sprout(edit self) {
  @plant(seedling)
  @runners += 1
}

pub fn Stand.clear(edit self) { @stems = 0 }

// Stands reeds up again that were cleared, unless thicker ones have grown since. Returns false if
// none can live here now.
pub fn Stand.restore(edit self, stems: Stems) -> Bool {
  if not @is_habitable() { return false }
  @stems = max(@stems, stems)
  true
}

// Takes the stand through a quarter of an hour.
pub fn Stand.grow(edit self, is_flooded: Bool, is_torn: Bool) {
  // Nothing kills reeds but the wrong flooding or a tearing current.
  claim if old @stems > 0 and @is_habitable() and not is_torn { @stems > 0 }
  claim @flooding.follows(old @flooding, is_flooded)

  @flooding.record(is_flooded)
  if @stems == 0 { return }
  growth = 1 + @stems * (full_stand - @stems) / 25_000
  @stems = (@stems + growth - (if is_torn { torn_stems } else { 0 })).clamp(0, room(@flooding))
}

// Water any shallower than this is only a puddle, which reeds don't mind.
pub const flood_depth = 0.25

// What a quarter of an hour in this water does to a stand. Its log notes whether the cell has over
// 25 cm of water, and reeds that are still in their range live on unless the current is too fast.
pub spec fn Stand.has_lived_through(self, before: Stand, depth: F32, speed: F32) -> Bool {
  @flooding.follows(before.flooding, depth > 0.25)
    and if before.stems > 0 and @is_habitable() and speed <= 0.13 { @stems > 0 }
}

// Takes every stand through a quarter of an hour, and lets them spread to their neighbors.
pub fn grow_all(edit stands: [Stand], grid: Grid, depth: [F32], speed: [F32], seed: Int) {
  require depth.size == stands.size, speed.size == stands.size
  claim every cell, stand in stands {
    stand.has_lived_through((old stands)[cell], depth[cell], speed[cell])
  }

  for cell in 0..stands.size {
    stands[cell].grow(depth[cell] > flood_depth, speed[cell] > tearing_speed)
  }

  for cell in grid.columns..grid.first_sea_cell() {
    if stands[cell].stems > 0 { continue }
    column = cell % grid.columns
    west = if column > 0 { stands[cell - 1].cover() } else { 0 }
    east = if column < grid.columns - 1 { stands[cell + 1].cover() } else { 0 }
    above_and_below = stands[cell - grid.columns].cover() + stands[cell + grid.columns].cover()
    chance = spreading * (west + east + above_and_below) / 4
    if chance > 0 and random(seed *% stands.size +% cell) < chance { stands[cell].sprout() }
  }
}
