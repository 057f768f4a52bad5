// The running game: it moves the world on as time passes, and draws it on each frame.
import browser
import graphics
import router
import ./display
import ./draw/cursor { Cursor }
import ./draw/scene { Scene }
import ./hand
import ./panels/news
import ./report as reports { Report }
import ./viewing
import ./world { World }

pub table Pace | label: Str | ticks_a_second: F64 {
  paused       | "Pause"    | 0.0
  normal       | "Play"     | 60.0
  fast         | "Hurry"    | 300.0
}

// A hidden tab gets no frames, and a slow device gets few. The world doesn't make up for more.
const longest_frame_seconds = 0.1

var seed = 1
pub var pace = Pace.normal
pub var report: Report? = none

pub fn set_pace(chosen: Pace) { @pace = chosen }

pub fn start_new_bay() {
  @seed += 1 + Random.below(1_000_000)
  hand.forget_bay()
  viewing.pick(none)
}

// Nothing is saved.
task warn_before_leaving {
  run while hand.has_used_tool

  await router.ask_before_leaving("Leave? This marsh will be lost.")
}

// The world isn't kept on the GPU, so while there's none it just waits.
task play {
  run while display.canvas is some(canvas)
  restart on @seed

  var marsh = world.new(@seed), guide = world.new_pilot()
  var last_frame = await Window.next_frame(), ticks_due = 0.0, seconds_played = 0.0
  loop {
    now = await Window.next_frame()
    seconds = min((now - last_frame) / 1000.0, longest_frame_seconds)
    last_frame = now
    picture = display.scene else continue
    if @pace != :paused { seconds_played += seconds }

    ticks_due += seconds * @pace.ticks_a_second
    ticks = ticks_due.to_int_clamped()
    ticks_due -= F64(ticks)
    for request in hand.take_requests() {
      match request {
        :draw(stroke) => marsh.apply(stroke)
        :undo => if marsh.undo() is some(undone) { news.announce_undo(undone) }
      }
    }

    marsh.advance(ticks)
    graphics.resize_to_display(canvas)
    viewing.refresh(canvas, marsh, edit guide)
    show(marsh, picture, canvas, F32(seconds_played))
  }
}

fn show(marsh: World, picture: Scene, canvas: HTMLCanvasElement, time: F32) {
  (latest, camera, sheet) = (marsh.report(), viewing.window.camera(), viewing.sheet(marsh))
  picture.draw(canvas, camera, latest, marsh.survey(), sheet, viewing.way, tool_cursor(), time)
  display.note_frame()
  if @report is some(previous) and previous.now < latest.now { news.announce(previous, latest) }
  @report = latest
  hand.note_offer(marsh.can_undo())
}

fn tool_cursor() -> Cursor? {
  held = try hand.tool
  Cursor {
    at: try hand.ring,
    radius: held.radius,
    shows_habitat: held == :reeds,
    is_on_chart: viewing.chart_kind is not none,
  }
}
