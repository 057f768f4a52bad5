// What the player can do to the flat, and what it costs.
import shading { Vec2, saturate, vec2 }
import ./flat { Flat }
import ./grid { Grid }

// `radius` is how far a tool reaches, in cells.
pub table Tool | radius: F32 {
  reeds        | 3.2
  sickle       | 2.4
  rake         | 1.7
}

pub data Stroke { tool: Tool, from: Vec2, to: Vec2 }

const stems_in_a_cutting = 600

// Only a grown stand gives a cutting back, so mowing what's just been planted wastes it.
const ripe_stems = 900

// A pass of the rake stirs this many grains from each cell's bed into its water.
const raked_grains = 150_000

pub const most_bundles = 4000

// The village's store of cuttings and brushwood. A bundle plants one cell.
pub type Bundles = Int where 0 <= it <= most_bundles

pub fn Stroke.apply(self, edit flat: Flat, edit bundles: Bundles) {
  for cell in @cells(flat.grid) {
    match @tool {
      :reeds => plant(edit flat, cell, edit bundles)
      :sickle => mow(edit flat, cell, edit bundles)
      :rake => flat.stir_up(cell, raked_grains)
    }
  }
}

fn plant(edit flat: Flat, cell: Int, edit bundles: Bundles) {
  if bundles == 0 or flat.stands[cell].stems > 0 or not flat.stands[cell].is_habitable() { return }
  flat.plant(cell, stems_in_a_cutting)
  bundles -= 1
}

fn mow(edit flat: Flat, cell: Int, edit bundles: Bundles) {
  if flat.stands[cell].stems >= ripe_stems { bundles = min(bundles + 1, most_bundles) }
  flat.mow(cell)
}

fn Stroke.reaches(self, at: Vec2) -> Bool {
  span = @to - @from
  along = saturate((at - @from).dot(span) / max(span.length_squared(), 0.0001))
  (at - @from.mix(@to, along)).length() <= @tool.radius
}

fn Stroke.cells(self, grid: Grid) -> List<Int> {
  first = grid.nearest_cell(vec2(0, min(@from.y, @to.y) - @tool.radius))
  last = grid.nearest_cell(vec2(F32(grid.columns), max(@from.y, @to.y) + @tool.radius))
  var cells = List<Int>()
  for cell in first..=last {
    if @reaches(grid.center(cell)) { cells.push(cell) }
  }

  cells
}
