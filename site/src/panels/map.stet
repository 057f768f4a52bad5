// The canvas, and what the pointer and the keys do on it.
import browser
import shading { Vec2, vec2 }
import extra/gestures
import ../rules/bay
import ../session

// A press becomes a drag after this many cells. Until then it may be the start of a pinch.
const shortest_first_stroke = 1.5

// An arrow key moves the tool's ring by this many cells.
const key_step = 2.0

var pointers = gestures.Pointers.new()
var stroke_start: Vec2? = none
var has_drawn = false

// A drag begins at the press, though the marsh hears of it only at its first stroke.
pub live is_tool_pressed = @stroke_start is not none

pub view MapCanvas() {
  <canvas
    role="img"
    aria-label="A map of a tidal bay, with its reeds, its creeks and a village on stilts"
    tabindex="0"
    on.mount={session.show_on(element)}
    on.pointerdown={press(event)}
    on.pointermove={move(event)}
    on.pointerup={lift(event)}
    on.pointercancel={cancel(event)}
    on.pointerleave={leave(event)}
    on.contextmenu={event.prevent_default()}
    on.wheel.prevent={move_map(gestures.wheel(event, always_zooms: true), event)}
    on.keydown={hear(event)}
    on.keyup={if not event.shift { end_key_drag() }}
    on.blur={end_key_drag()}
  ></canvas>
}

fn place_of(event: PointerEvent) -> Vec2 { session.window.place_at(event.x, event.y) }

// One finger or the main button uses the tool. Any other button, or a second finger, moves the map.
fn press(event: PointerEvent) {
  @pointers.press(event)
  session.read_at(place_of(event))
  session.let_go()
  uses_tool = session.tool is not none and event.button == 0 and @pointers.count() == 1
  @stroke_start = if uses_tool { place_of(event) } else { none }
  @has_drawn = false
}

fn move(event: PointerEvent) {
  here = place_of(event)
  session.aim(here)
  session.read_at(here)
  motion = @pointers.move(event) else return
  if @stroke_start is some(start) {
    if not @has_drawn and (here - start).length() < shortest_first_stroke { return }
    session.drag_tool(start, here)
    @stroke_start = here
    @has_drawn = true
  } else {
    move_map(motion, event)
  }
}

fn move_map(motion: gestures.Motion, event: PointerEvent) {
  session.move_map(motion)
  session.read_at(place_of(event))
}

// A finger leaves whenever it lifts, and its cell's figures stay to be read.
fn leave(event: PointerEvent) {
  session.aim(none)
  if not event.touch { session.read_at(none) }
}

// Every press with a tool makes at least one stroke. With none, a tap on a house picks it.
fn lift(event: PointerEvent) {
  is_tap = @pointers.lift(event) and event.button == 0
  if @stroke_start is some(start) {
    session.drag_tool(start, place_of(event))
  } else if is_tap and session.tool is none {
    if session.window.house_at(event.x, event.y) is some(house) { session.pick(house) }
  }

  session.let_go()
  @stroke_start = none
}

fn cancel(event: PointerEvent) {
  @pointers.cancel(event)
  session.let_go()
  @stroke_start = none
}

// With a tool in hand, the arrows move its ring and drag it while Shift is held, and Enter or Space
// dabs with it. With none, the arrows move the map.
fn hear(key: KeyEvent) {
  is_for_tool = session.tool is not none and not (key.ctrl or key.alt or key.meta)
  if is_for_tool and heading_of(key.key) is some(heading) {
    key.prevent_default()
    from = session.window.in_view_or_middle(session.aimed_at)
    to = (from + heading * key_step).max(Vec2.zero()).min(bay.size)
    session.aim(to)
    session.read_at(to)
    session.move_map(session.window.motion_to_show(to))
    if heading == Vec2.zero() {
      if not key.repeat { dab(to) }
    } else if key.shift {
      session.drag_tool(from, to)
    }
  } else if gestures.key(key, session.window.width, session.window.height) is some(motion) {
    session.move_map(motion)
  }
}

fn dab(at: Vec2) {
  session.let_go()
  session.drag_tool(at, at)
  session.let_go()
}

// No key ends a drag that the pointer is making.
fn end_key_drag() {
  if @stroke_start is none { session.let_go() }
}

table heading_of(key: Str) -> Vec2? {
  "ArrowLeft"    => vec2(-1, 0)
  "ArrowRight"   => vec2(1, 0)
  "ArrowUp"      => vec2(0, -1)
  "ArrowDown"    => vec2(0, 1)
  "Enter" or " " => Vec2.zero()
  else           => none
}
