// What the player can do to the flat, and what it costs.
import shading { Vec2, vec2 }
import ./flat { Flat }

// `radius` is how far a tool reaches, in cells.
pub table Tool | radius: F32 {
  reeds        | 3.2
  screen       | 1.0
  sickle       | 2.4
  rake         | 1.7
}

pub data Stroke { tool: Tool, from: Vec2, to: Vec2 }

const stems_in_a_cutting = 600

// Only a grown stand gives a cutting back, so mowing what's just been planted wastes it.
const ripe_stems = 900

// A pass of the rake stirs up to this many grains from each cell's bed into its water.
const raked_grains = 150_000

const screen_length = 2.0
pub const bundles_in_a_screen = 12

pub const most_bundles = 4000

// The village's store of cuttings and brushwood. A bundle plants one cell.
pub type Bundles = Int where 0 <= it <= most_bundles

pub fn Stroke.apply(self, edit flat: Flat, edit bundles: Bundles) {
  // No tool makes or loses mud, and only the rake moves any.
  claim flat.mud.has_same_accounts(old flat.mud)
  claim @tool == :rake or flat.mud == old flat.mud
  claim flat.is_same_moment(old flat)
  claim flat.has_water_for_new_mud(old flat)

  cells = flat.grid.cells_near(@from, @to, @tool.radius)
  match @tool {
    :reeds => for cell in cells { plant(edit flat, cell, edit bundles) }
    :screen => set_screens(edit flat, @from, @to, edit bundles)
    :sickle => {
      for cell in cells { mow(edit flat, cell, edit bundles) }
      flat.pull_screens(@from, @to, @tool.radius)
    }
    :rake => for cell in cells { flat.stir_up(cell, raked_grains) }
  }
}

fn plant(edit flat: Flat, cell: Int, edit bundles: Bundles) {
  if bundles == 0 or flat.stands[cell].stems > 0 or not flat.stands[cell].is_habitable() { return }
  flat.plant(cell, stems_in_a_cutting)
  bundles -= 1
}

fn mow(edit flat: Flat, cell: Int, edit bundles: Bundles) {
  if flat.stands[cell].stems >= ripe_stems { bundles = min(bundles + 1, most_bundles) }
  flat.mow(cell)
}

// A long stroke is set as a row of short screens, and a tap as one that faces the sea.
fn set_screens(edit flat: Flat, from: Vec2, to: Vec2, edit bundles: Bundles) {
  is_tap = (to - from).length() < 0.7
  (start, end) = if is_tap { (from - vec2(1, 0), from + vec2(1, 0)) } else { (from, to) }
  count = ((end - start).length() / screen_length).round().to_int_clamped(1, 1000)
  for k in 0..count {
    if bundles < bundles_in_a_screen { return }
    (near, far) = (start.mix(end, F32(k) / F32(count)), start.mix(end, F32(k + 1) / F32(count)))
    if flat.set_screen(near, far) { bundles -= bundles_in_a_screen }
  }
}
