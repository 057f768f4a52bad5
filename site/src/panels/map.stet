// The canvas, and what the pointer and the keys do on it.
import browser
import shading { Vec2, vec2 }
import extra/gestures
import ../display
import ../rules/bay
import ../session
import ../viewing

// A press becomes a drag after this many cells. Until then it may be the start of a pinch.
const shortest_first_stroke = 1.5

// An arrow key moves the tool's ring by this many cells.
const key_step = 2.0

// A pointer that's holding the tool down, and where its next stroke starts.
data Grip { pointer: Int, at: Vec2, has_drawn: Bool = false }

var pointers = gestures.Pointers.new()
var grip: Grip? = none

// A drag begins at the press, though the marsh hears of it only at its first stroke.
pub live is_tool_pressed = @grip is not none

pub view MapCanvas() {
  <canvas
    role="img"
    aria-label="A map of a tidal bay, with its reeds, its creeks and a village on stilts"
    tabindex="0"
    on.mount={display.show_on(element)}
    on.pointerdown={press(event)}
    on.pointermove={move(event)}
    on.pointerup={lift(event)}
    on.pointercancel={cancel(event)}
    on.pointerleave={leave(event)}
    on.contextmenu={event.prevent_default()}
    on.wheel.prevent={move_map(gestures.wheel(event, always_zooms: true), event)}
    on.keydown={hear(event)}
    on.keyup={if not event.shift { end_key_drag() }}
    on.blur={end_key_drag()}
  ></canvas>
}

fn place_of(event: PointerEvent) -> Vec2 { viewing.window.place_at(event.x, event.y) }

// Whatever began a drag keeps it to the end. A drag that no pointer is holding is the keys'.
fn may_steer(event: PointerEvent) -> Bool {
  if @grip is some(grip) { grip.pointer == event.id } else { session.dragged_to() is none }
}

// One finger or the main button uses the tool. Any other button, or a second finger, moves the map.
fn press(event: PointerEvent) {
  @pointers.press(event)
  viewing.read_at(place_of(event))
  session.let_go()
  has_tool = session.tool is not none and display.had_shown_by(event.time_stamp)
  uses_tool = has_tool and event.button == 0 and @pointers.count() == 1
  @grip = if uses_tool { Grip { pointer: event.id, at: place_of(event) } } else { none }
}

fn move(event: PointerEvent) {
  here = place_of(event)
  if may_steer(event) {
    session.aim(here)
    viewing.read_at(here)
  }

  motion = @pointers.move(event) else return
  if @grip is some(grip) {
    if not grip.has_drawn and (here - grip.at).length() < shortest_first_stroke { return }
    session.drag_tool(grip.at, here)
    @grip = Grip { ..grip, at: here, has_drawn: true }
  } else {
    move_map(motion, event)
  }
}

fn move_map(motion: gestures.Motion, event: PointerEvent) {
  viewing.move_map(motion)
  if may_steer(event) { viewing.read_at(place_of(event)) }
}

// A finger leaves whenever it lifts, and its cell's figures stay to be read.
fn leave(event: PointerEvent) {
  if not may_steer(event) { return }
  session.aim(none)
  if not event.touch { viewing.read_at(none) }
}

// Every press with a tool makes at least one stroke. With none, a tap on a house picks it.
fn lift(event: PointerEvent) {
  is_tap = @pointers.lift(event) and event.button == 0
  if not may_steer(event) { return }
  if @grip is some(grip) {
    session.drag_tool(grip.at, place_of(event))
  } else if is_tap and session.tool is none {
    if viewing.window.house_at(event.x, event.y) is some(house) { viewing.pick(house) }
  }

  session.let_go()
  @grip = none
}

fn cancel(event: PointerEvent) {
  @pointers.cancel(event)
  if not may_steer(event) { return }
  session.let_go()
  @grip = none
}

// With a tool in hand, the keys work it, unless a pointer is. With none, the arrows move the map.
fn hear(key: KeyEvent) {
  is_for_tool = session.tool is not none and not (key.ctrl or key.alt or key.meta)
  if is_for_tool and heading_of(key.key) is some(heading) {
    key.prevent_default()
    if @grip is none and display.had_shown_by(key.time_stamp) { work_tool(key, heading) }
  } else if gestures.key(key, viewing.window.width, viewing.window.height) is some(motion) {
    viewing.move_map(motion)
  }
}

// The arrows move the ring, and drag the tool while Shift is held. Between drags, Enter or Space
// dabs with it.
fn work_tool(key: KeyEvent, heading: Vec2) {
  from = session.dragged_to() else viewing.window.in_view_or_middle(session.aimed_at)
  to = (from + heading * key_step).max(Vec2.zero()).min(bay.size)
  session.aim(to)
  viewing.read_at(to)
  viewing.move_map(viewing.window.motion_to_show(to))
  if heading == Vec2.zero() {
    if not key.repeat and session.dragged_to() is none { dab(to) }
  } else if key.shift {
    session.drag_tool(from, to)
  }
}

fn dab(at: Vec2) {
  session.let_go()
  session.drag_tool(at, at)
  session.let_go()
}

// No key ends a drag that the pointer is making.
fn end_key_drag() {
  if @grip is none { session.let_go() }
}

table heading_of(key: Str) -> Vec2? {
  "ArrowLeft"    => vec2(-1, 0)
  "ArrowRight"   => vec2(1, 0)
  "ArrowUp"      => vec2(0, -1)
  "ArrowDown"    => vec2(0, 1)
  "Enter" or " " => Vec2.zero()
  else           => none
}
