// Brush screens: rows of stakes woven with brushwood. They hold back water and break waves wherever
// they're set, even where reeds would drown, but they stop canoes too, and they rot.
import shading { Vec2, saturate }
import ./grid { Grid, distance_to_line, hair }
import ./tide

const lifetime = 8 * tide.ticks_per_day
const rotting_time = 3 * tide.ticks_per_day

// A screen thickens the cells that are this near it, which leaves no gaps at their corners.
pub const half_width = 0.9 + hair

pub data Screen { from: Vec2, to: Vec2, set_at: Int }

// This is 1 until the screen starts to rot, and 0 once it's gone.
pub fn Screen.strength(self, now: Int) -> F32 {
  saturate(F32(@set_at + lifetime - now) / rotting_time)
}

pub fn Screen.has_rotted(self, now: Int) -> Bool { now >= @set_at + lifetime }

// Where it holds back the water.
pub fn Screen.cells(self, grid: Grid) -> List<Int> { grid.cells_near(@from, @to, half_width) }

// Whether its middle is further than `radius` from a line.
pub fn Screen.is_clear_of(self, from: Vec2, to: Vec2, radius: F32) -> Bool {
  distance_to_line(@from.mix(@to, 0.5), from, to) > radius
}

// A screen lasts for eight days, unless it's cut first.
pub spec fn Screen.lasts(self, now: Int) -> Bool { now < @set_at + 8 * 2880 }

// It keeps canoes out of its cells for all that time.
pub spec fn Screen.closes(self, cell: Int, grid: Grid, now: Int) -> Bool {
  @lasts(now) and @cells(grid).has(cell)
}

// How thick the brush is in each cell, from 0 to 1.
pub fn brush(screens: [Screen], grid: Grid, now: Int) -> List<F32> {
  var thickness = List.filled(grid.size(), F32(0))
  for screen in screens {
    for cell in screen.cells(grid) { thickness[cell] = max(thickness[cell], screen.strength(now)) }
  }

  thickness
}
