// The cells of the flat as one list of numbers, which is the quickest way to get them to the GPU.
import ./rules/flat { Flat }
import ./rules/mud { grains_per_meter }

pub const numbers_per_cell = 8

// Each cell has the four fields of a `Bed` and then the four of a `Flow`, as in draw/fields.stet.
pub fn of(flat: Flat) -> List<F32> {
  // The GPU is given each cell's own ground, depth and reeds.
  claim result.size == flat.stands.size * 8
  claim every cell, stand in flat.stands {
    identical(result[cell * 8], flat.ground[cell])
      and identical(result[cell * 8 + 1], flat.water.depth[cell])
      and identical(result[cell * 8 + 2], stand.cover())
      and result[cell * 8 + 3] == if stand.is_habitable() { 1 } else { 0 }
  }

  var numbers = List<F32>()
  numbers.reserve(flat.stands.size * numbers_per_cell)
  for cell, stand in flat.stands {
    depth = flat.water.depth[cell]
    muddiness = F32(flat.mud.afloat[cell]) / grains_per_meter / max(depth, 0.1)
    (east, south) = (flat.water.east.velocity[cell], flat.water.south.velocity[cell])
    numbers.extend([flat.ground[cell], depth, stand.cover(), F32(Int(stand.is_habitable()))])
    numbers.extend([east, south, muddiness, flat.exposure[cell]])
  }

  numbers
}
