// Places and drags that the tests of several rules share.
import shading { Vec2 }
import ./flat { Flat }
import ./grid { Grid }
import ./tools { Stroke, Tool }

pub const channel = Grid { columns: 3, rows: 20 }

// The channel's depths. It has a meter of water, apart from a bar of this depth across row 10.
pub fn with_bar(bar: F32) -> List<F32> {
  List.filled_by(channel.size(), cell => if cell / 3 == 10 { bar } else { 1 })
}

pub const beach = Grid { columns: 21, rows: 60 }

// The beach's heights, from above high water to below low water.
pub fn slope() -> List<F32> {
  List.filled_by(beach.size(), cell => 1.3 - F32(cell) * 0.0022)
}

// The strokes of one press that goes through each of these places in turn.
pub fn strokes_through(tool: Tool, places: [Vec2]) -> List<Stroke> {
  List.filled_by(places.size - 1, k => {
    Stroke { tool, from: places[k], to: places[k + 1], is_held: k + 2 < places.size }
  })
}

// The ends of a straight drag, with stops at these 256ths of the way between them.
pub fn with_stops(from: Vec2, to: Vec2, stops: [u8]) -> List<Vec2> {
  [from] + stops.sorted().map(stop => from.mix(to, F32(stop) / 256)) + [to]
}

// How many cells have reeds.
pub fn living(flat: Flat) -> Int { flat.stands.count(stand => stand.stems > 0) }
