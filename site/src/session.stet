// The running game: it moves the world on as time passes, and draws it on each frame.
import browser
import graphics
import router
import shading { Vec2 }
import ./display
import ./draw/cursor { Cursor }
import ./draw/scene { Scene }
import ./panels/news
import ./report as reports { Report }
import ./rules/tools { Stroke, Tool }
import ./viewing
import ./world { World }

pub table Pace | label: Str | ticks_a_second: F64 {
  paused       | "Pause"    | 0.0
  normal       | "Play"     | 60.0
  fast         | "Hurry"    | 300.0
}

// What the player has asked of the marsh since the last frame.
type Request = draw(Stroke) | undo

// A hidden tab gets no frames, and a slow device gets few. The world doesn't make up for more.
const longest_frame_seconds = 0.1

var seed = 1
var requests: List<Request> = []
var held_stroke: Stroke? = none
var has_used_tool = false
pub var aimed_at: Vec2? = none
pub var tool: Tool? = Tool.reeds
pub var pace = Pace.normal
pub var report: Report? = none
pub var can_undo = false

pub fn set_pace(chosen: Pace) { @pace = chosen }

// With no tool, a drag moves the map.
pub fn choose(chosen: Tool?) { @tool = chosen }

pub fn aim(at: Vec2?) { @aimed_at = at }

// The stroke is made at the next frame. It's part of the same drag as the one before, unless the
// tool has been let go, changed or moved in between. No drag starts without a GPU, but one that has
// started goes on.
pub fn drag_tool(from: Vec2, to: Vec2) {
  if @tool is some(tool) and (display.has_gpu == true or @held_stroke is not none) {
    if @held_stroke is some(last) and (last.tool != tool or last.to != from) { let_go() }
    stroke = Stroke { tool, from, to, is_held: true }
    @requests.push(:draw(stroke))
    @held_stroke = stroke
    @has_used_tool = true
  }
}

// Where the drag that's under way has got to. It's over once the tool is changed or aimed
// elsewhere.
pub fn dragged_to() -> Vec2? {
  last = try @held_stroke
  if last.tool == @tool and last.to == @aimed_at { last.to } else { none }
}

pub fn let_go() {
  last = @held_stroke.take() else return
  @requests.push(:draw(Stroke { tool: last.tool, from: last.to, to: last.to }))
}

// It waits its turn behind any strokes, and then the marsh decides whether it's on offer.
pub fn undo() { @requests.push(:undo) }

pub fn start_new_bay() {
  @seed += 1 + Random.below(1_000_000)
  @held_stroke = none
  @has_used_tool = false
  viewing.pick(none)
}

// Nothing is saved.
task warn_before_leaving {
  run while @has_used_tool

  await router.ask_before_leaving("Leave? This marsh will be lost.")
}

// The world isn't kept on the GPU, so while there's none it just waits.
task play {
  run while display.canvas is some(canvas)
  restart on @seed

  var marsh = world.new(@seed), guide = world.new_pilot()
  var last_frame = await Window.next_frame(), ticks_due = 0.0, seconds_played = 0.0
  loop {
    now = await Window.next_frame()
    seconds = min((now - last_frame) / 1000.0, longest_frame_seconds)
    last_frame = now
    picture = display.scene else continue
    if @pace != :paused { seconds_played += seconds }

    ticks_due += seconds * @pace.ticks_a_second
    ticks = ticks_due.to_int_clamped()
    ticks_due -= F64(ticks)
    for request in replace(edit @requests, []) {
      match request {
        :draw(stroke) => marsh.apply(stroke)
        :undo => if marsh.undo() is some(undone) { news.announce_undo(undone) }
      }
    }

    marsh.advance(ticks)
    graphics.resize_to_display(canvas)
    viewing.refresh(canvas, marsh, edit guide)
    show(marsh, picture, canvas, F32(seconds_played))
  }
}

fn show(marsh: World, picture: Scene, canvas: HTMLCanvasElement, time: F32) {
  (latest, camera, sheet) = (marsh.report(), viewing.window.camera(), viewing.sheet(marsh))
  picture.draw(canvas, camera, latest, marsh.survey(), sheet, viewing.way, tool_cursor(), time)
  display.note_frame()
  if @report is some(previous) and previous.now < latest.now { news.announce(previous, latest) }
  @report = latest
  @can_undo = marsh.can_undo()
}

fn tool_cursor() -> Cursor? {
  held = try @tool
  Cursor {
    at: try @aimed_at,
    radius: held.radius,
    shows_habitat: held == :reeds,
    is_on_chart: viewing.chart_kind is not none,
  }
}
