// A chart laid over the flat, with a plain color for each cell. No tide or light changes it.
import gpu
import graphics { RenderPass }
import shading {
  Quad, Rgb, Rgba, Vec2, abs, black, floor, fract, saturate, sqrt, srgb, vec2, white,
}
import ../charts { ChartKind }
import ../rules/bay
import ../rules/grid
import ../rules/tide { quarters_per_tide }
import ../rules/upkeep { reach_to_thrive }
import ./fields { Fields }
import ./lines { Line, line }
import ./sky { Sky }

pub data Sheet { kind: ChartKind, figures: List<F32>, read_cell: Int? }

// The Mud chart's colors go no further than this many meters either way.
pub const mud_range = 1.5

// Ground that's this far above the mean sea is meadow or wood, and is left as it is.
const shore_height = 1.6

const no_hours = srgb(0xfbf7ec)
const nearly_six_hours = srgb(0xa39c90)

const six_hours = srgb(0x2f9ff0)
const all_tide = srgb(0x0b2a66)

const sheltered = srgb(0xc4f2dc)
const brief_waves = srgb(0xa984cf)
const endless_waves = srgb(0x2c1250)

const unchanged = srgb(0xf2efe8)
const fallen = srgb(0x0d4a94)
const risen = srgb(0x8a3a08)

const reed_green = srgb(0x2b7d12)

pub fn color_of(kind: ChartKind, figure: F32) -> Rgb {
  (enough, whole) = (F32(reach_to_thrive), F32(quarters_per_tide))
  match kind {
    :water if figure < enough => shade(no_hours, nearly_six_hours, figure / enough)
    :water => shade(six_hours, all_tide, (figure - enough) / (whole - enough))
    :waves if figure == 0 => sheltered
    :waves => shade(brief_waves, endless_waves, figure / whole)
    :mud => shade(unchanged, if figure < 0 { fallen } else { risen }, sqrt(abs(figure) / mud_range))
  }
}

// Mixing square roots makes equal steps look equal.
fn shade(from: Rgb, to: Rgb, share: F32) -> Rgb {
  root = from.map(sqrt).mix(to.map(sqrt), saturate(share))
  root * root
}

pub fn Sheet.draw(self, edit pass: RenderPass, fields: Fields, sea_level: F32, sky: Sky) {
  (kind, figures) = (@kind, gpu.Buffer.of(@figures))
  pass.draw_quads(
    gpu.Buffer.of([bay.size]),
    :alpha,
    size => Quad.rectangle(size / 2, size, 0),
    (pixel, _) => {
      at = pixel.position_2d()
      color = color_of(kind, figures.items()[cell_under(at)])
      cell_color(at, color, fields, sea_level, sky)
    },
  )
}

// If a shader called `Grid.nearest_cell`, its claims would no longer hold in a browser.
fn cell_under(at: Vec2) -> Int {
  column = at.x.to_int_clamped(0, bay.grid.columns - 1)
  bay.grid.cell(column, at.y.to_int_clamped(0, bay.grid.rows - 1))
}

// A box round the cell that the readout is about.
pub fn Sheet.read_box(self, sky: Sky) -> List<Line> {
  middle = bay.grid.center(@read_cell else return [])
  corners = [vec2(-0.5, -0.5), vec2(0.5, -0.5), vec2(0.5, 0.5), vec2(-0.5, 0.5)]
  [(black, sky.pixel * 1.4), (white, sky.pixel * 0.6)].flat_map(((color, radius)) => {
    corners.map(to => line(middle + to.perpendicular(), middle + to, radius, color.opaque()))
  })
}

fn cell_color(at: Vec2, color: Rgb, fields: Fields, sea_level: F32, sky: Sky) -> Rgba? {
  if fields.bed(at.map(floor) + 0.5).ground > sea_level + shore_height { return none }

  // Whole reeds would hide their cells, so they're shown as tufts that are some pixels apart.
  spacing = floor(sky.pixel * 7) + 1
  tile = (at / spacing).map(floor)
  if fields.bed(((tile + 0.5) * spacing).map(floor) + 0.5).reeds < 0.05 { return color.opaque() }
  distance = distance_to_tuft((at / spacing).map(fract)) * spacing
  color.mix(reed_green, sky.coverage(distance)).opaque()
}

// Three blades from one root, in a square whose sides are 1.
fn distance_to_tuft(at: Vec2) -> F32 {
  (folded, root) = (vec2(abs(at.x - 0.5), at.y), vec2(0, 0.75))
  side = grid.distance_to_line(folded, root, vec2(0.24, 0.42))
  min(side, grid.distance_to_line(folded, root, vec2(0, 0.25))) - 0.07
}
