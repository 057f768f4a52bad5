// The canvas. It passes the pointers and the keys to the hand, and what that doesn't use moves the
// map.
import browser
import shading { Vec2, vec2 }
import extra/gestures
import ../display
import ../hand
import ../viewing

var pointers = gestures.Pointers.new()

pub view MapCanvas() {
  <canvas
    role="img"
    aria-label="A map of a tidal bay, with its reeds, its creeks and a village on stilts"
    tabindex="0"
    on.mount={display.show_on(element)}
    on.pointerdown={press(event)}
    on.pointermove={move(event)}
    on.pointerup={lift(event)}
    on.pointercancel={cancel(event)}
    on.pointerleave={leave(event)}
    on.contextmenu={event.prevent_default()}
    on.wheel.prevent={move_map(gestures.wheel(event, always_zooms: true), event)}
    on.keydown={hear(event)}
    on.keyup={if not event.shift { hand.release_keys() }}
    on.blur={hand.release_keys()}
  ></canvas>
}

fn place_of(event: PointerEvent) -> Vec2 { viewing.window.place_at(event.x, event.y) }

fn press(event: PointerEvent) {
  @pointers.press(event)
  viewing.read_at(place_of(event))
  hand.press(event, place_of(event), @pointers.count() == 1)
}

fn move(event: PointerEvent) {
  here = place_of(event)
  if hand.obeys(event.id) {
    hand.point(here)
    viewing.read_at(here)
  }

  motion = @pointers.move(event) else return
  if hand.is_gripped() { hand.slide(here) } else { move_map(motion, event) }
}

fn move_map(motion: gestures.Motion, event: PointerEvent) {
  viewing.move_map(motion)
  if hand.obeys(event.id) { viewing.read_at(place_of(event)) }
}

// A finger leaves whenever it lifts, and its cell's figures stay to be read.
fn leave(event: PointerEvent) {
  if not hand.obeys(event.id) { return }
  hand.point(none)
  if not event.touch { viewing.read_at(none) }
}

// With no tool, a tap on a house picks it.
fn lift(event: PointerEvent) {
  is_tap = @pointers.lift(event) and event.button == 0
  if not hand.obeys(event.id) { return }
  if is_tap and hand.tool is none and not hand.is_gripped() {
    if viewing.window.house_at(event.x, event.y) is some(house) { viewing.pick(house) }
  }

  hand.release(place_of(event))
}

fn cancel(event: PointerEvent) {
  @pointers.cancel(event)
  if hand.obeys(event.id) { hand.interrupt() }
}

// With a tool in hand the arrows are its, and the window follows the ring. With none, they move the
// map.
fn hear(key: KeyEvent) {
  is_for_tool = hand.tool is not none and not (key.ctrl or key.alt or key.meta)
  if is_for_tool and heading_of(key.key) is some(heading) {
    key.prevent_default()
    ring = hand.press_key(key, heading) else return
    viewing.read_at(ring)
    viewing.move_map(viewing.window.motion_to_show(ring))
  } else if gestures.key(key, viewing.window.width, viewing.window.height) is some(motion) {
    viewing.move_map(motion)
  }
}

table heading_of(key: Str) -> Vec2? {
  "ArrowLeft"    => vec2(-1, 0)
  "ArrowRight"   => vec2(1, 0)
  "ArrowUp"      => vec2(0, -1)
  "ArrowDown"    => vec2(0, 1)
  "Enter" or " " => Vec2.zero()
  else           => none
}
