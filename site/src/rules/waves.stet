// Waves roll in from the sea, and lose height in shallows and in whatever stands in their way.
import ./grid { Grid }

// A house is exposed while more than this share of the sea's waves reaches it.
pub const safe_exposure = 0.25

// The share of its height that a wave keeps across an open cell, and loses to full cover.
const kept_in_the_open = 0.997
const lost_to_cover = 0.25

// Sets each cell's exposure, which is the share of the sea's wave height that reaches it.
pub fn roll_in(edit exposure: [F32], grid: Grid, depth: [F32], cover: [F32]) {
  exposure[grid.first_sea_cell()..].fill(1)
  for row in reverse 0..grid.rows - 1 {
    for column in 0..grid.columns {
      // Waves fan out, so they close in again behind a narrow shelter.
      left = exposure[grid.cell(max(column - 1, 0), row + 1)]
      right = exposure[grid.cell(min(column + 1, grid.columns - 1), row + 1)]
      arriving = (left + exposure[grid.cell(column, row + 1)] + right) / 3
      cell = grid.cell(column, row)
      passing = min(arriving * (kept_in_the_open - lost_to_cover * cover[cell]), depth[cell] * 2)
      exposure[cell] = if passing < 0.001 { 0 } else { passing }
    }
  }
}

test "a belt of cover or a dry bank shelters what's behind it, and not what's before it" {
  grid = Grid { columns: 4, rows: 20 }
  var exposure = [F32(0); 80], depth = [F32(1); 80], cover = [F32(0); 80]
  roll_in(edit exposure, grid, depth, cover)
  expect exposure[1] > 0.9

  if each(true, false) { cover[20..52].fill(1) } else { depth[40..44].fill(0) }
  roll_in(edit exposure, grid, depth, cover)
  expect exposure[1] < 0.1 and exposure[57] > 0.9
}
