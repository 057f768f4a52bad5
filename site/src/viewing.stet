// What the player is looking at: a part of the map, a chart, a cell and a house. None of it changes
// the marsh.
import browser
import shading { Vec2 }
import extra/gestures { Motion }
import ./charts { ChartKind, Reading }
import ./draw/chart { Sheet }
import ./rules/bay
import ./rules/pilot { Pilot, Way }
import ./viewport { Viewport }
import ./world { World }

pub var window = Viewport {}
pub var chart_kind: ChartKind? = none

// The cell that the readout is about, and its figures, while there's a chart.
var read_cell: Int? = none
pub var reading: Reading? = none

// The picked house's place in the village, and its way, once a frame has found that.
pub var picked: Int? = none
pub var way: Way? = none

pub fn move_map(motion: Motion) { @window.follow(motion) }

// After the last chart comes none.
pub fn step_chart() {
  @chart_kind = ChartKind.all.get(@chart_kind.map(kind => Int(kind) + 1) else 0)
}

// The window may show more than the map has cells for.
pub fn read_at(place: Vec2?) {
  @read_cell = none
  if place is some(at) and 0 <= at.x <= bay.size.x and 0 <= at.y <= bay.size.y {
    @read_cell = bay.grid.nearest_cell(at)
  }
}

// Picking the same house again drops it.
pub fn pick(house: Int?) {
  @picked = if house == @picked { none } else { house }
  @way = none
}

// Each frame brings the window's size, the readout and the way up to date.
pub fn refresh(canvas: HTMLCanvasElement, marsh: World, edit guide: Pilot) {
  (width, height) = (F64(max(canvas.client_width, 1)), F64(max(canvas.client_height, 1)))
  @window = Viewport { ..@window, width, height }
  @reading = if @chart_kind is none { none } else { @read_cell.map(cell => marsh.reading(cell)) }
  @way = @picked.map(house => marsh.way(house, edit guide))
}

pub fn sheet(marsh: World) -> Sheet? {
  @chart_kind.map(kind => Sheet { kind, figures: marsh.chart(kind), read_cell: @read_cell })
}
