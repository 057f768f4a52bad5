// The figures that the three charts give for each cell.
import ./rules/flat { Flat }
import ./rules/mud { grains_per_meter }

pub table ChartKind | label: Str {
  water             | "Water"
  waves             | "Waves"
  mud               | "Mud"
}

// One cell's figures. The times are quarters of an hour in the last tide, and `risen` is in grains.
pub data Reading {
  water: Int,
  is_screened: Bool,
  waves: Int,
  risen: Int,
  flooded: Int,
  is_habitable: Bool,
}

pub fn reading(flat: Flat, cell: Int) -> Reading {
  claim result.is_screened == flat.is_closed(cell)
  claim result.water == if flat.is_closed(cell) { 0 } else { flat.logbook.water[cell].quarters() }
  claim result.waves == flat.logbook.waves[cell].quarters()
  claim result.risen == Int(flat.mud.bed[cell]) - flat.mud.opening_bed[cell]
  claim result.flooded == flat.stands[cell].flooding.quarters()
  claim result.is_habitable == (30 <= result.flooded * 15 <= 450)

  is_screened = flat.has_screen_in(cell)
  Reading {
    water: if is_screened { 0 } else { flat.logbook.water[cell].quarters() },
    is_screened,
    waves: flat.logbook.waves[cell].quarters(),
    risen: flat.mud.rise(cell),
    flooded: flat.stands[cell].flooding.quarters(),
    is_habitable: flat.stands[cell].is_habitable(),
  }
}

// A number for each cell, for the GPU: quarters of an hour for Water and Waves, and meters for Mud.
pub fn figures(flat: Flat, kind: ChartKind) -> List<F32> {
  claim every cell, figure in result {
    identical(figure, match kind {
      :water => F32(flat.open_quarters()[cell])
      :waves => F32(flat.logbook.waves[cell].quarters())
      :mud => F32(flat.mud.rises()[cell]) / 1e6
    })
  }

  match kind {
    :water => flat.open_quarters().map(quarters => F32(quarters))
    :waves => flat.logbook.waves.map(log => F32(log.quarters()))
    :mud => flat.mud.rises().map(grains => F32(grains) / grains_per_meter)
  }
}
