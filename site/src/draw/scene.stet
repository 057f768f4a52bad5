// Draws one frame of the map, from the ground up.
import browser
import graphics { Frame }
import shading { Camera2d, Rgb, Vec2, black, smoothstep, vec2 }
import ../report { Report }
import ../rules/pilot { Way }
import ../rules/tide
import ./boats
import ./brushwood
import ./chart { Sheet }
import ./cursor { Cursor }
import ./fields { Fields }
import ./ground
import ./huts
import ./lines { Line }
import ./plants { Plants }
import ./rain
import ./reach
import ./sea
import ./sky { Sky }

// What stays on the GPU from one frame to the next.
pub type Scene { plants: Plants }

pub fn Scene.new() -> Scene { Scene { plants: Plants() } }

pub fn Scene.draw(
  self,
  canvas: HTMLCanvasElement,
  camera: Camera2d,
  report: Report,
  cells: [F32],
  sheet: Sheet?,
  way: Way?,
  pointer: Cursor?,
  time: F32,
) {
  var frame = Frame.new(canvas)
  fields = Fields.new(edit frame, cells)
  outdoors = Sky.new(report.now, time, camera.size.y / F32(frame.height))
  sky = if sheet is none { outdoors } else { outdoors.cleared() }
  sea_level = tide.mean_level(report.now)
  frame.render_to_screen(black, (edit pass) => {
    pass.camera = camera
    pass.fill(pixel => landscape(pixel.position_2d(), fields, sea_level, sky))
    @plants.draw(edit pass, fields, sky)
    if sheet is some(shown) {
      shown.draw(edit pass, fields, sea_level, sky)
      lines.draw(edit pass, report.screens.map(brushwood.outline), sky)
    }

    lines.draw(edit pass, small_things(report, sky), sky)
    huts.draw(edit pass, report.homes, sky)
    lines.draw(edit pass, rain.streaks(camera, sky), sky)
    if way is some(shown) { lines.draw(edit pass, reach.way_line(shown, sky), sky) }
    if sheet is some(shown) { lines.draw(edit pass, shown.read_box(sky), sky) }
    if pointer is some(ring) { ring.draw(edit pass, fields, sky) }
  })
}

fn small_things(report: Report, sky: Sky) -> List<Line> {
  var all = List<Line>()
  for screen in report.screens { brushwood.add_screen(edit all, screen, report.now, sky) }
  for home in report.homes { reach.add_trail(edit all, home) }
  for home in report.homes { reach.add_dial(edit all, home, report.now) }
  for home in report.homes {
    if home.standing != :abandoned { boats.add_boat(edit all, home.boat, sky) }
  }

  all
}

fn landscape(at: Vec2, fields: Fields, sea_level: F32, sky: Sky) -> Rgb {
  (bed, sunward) = (fields.smooth_bed(at), fields.smooth_bed(at - vec2(0.6, 0.6)))
  dry = ground.color_at(at, bed, sunward, sea_level)
  wet = sea.color_at(at, dry, bed.depth, fields.flow(at), sky)

  // Little of the water shows between thick reeds.
  wet.mix(dry, smoothstep(0.3, 1, bed.reeds) * 0.6) * sky.light
}
