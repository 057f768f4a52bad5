// The canvas, and what the pointer does on it.
import browser
import extra/gestures
import ../session

var pointers = gestures.Pointers.new()

pub view MapCanvas() {
  <canvas
    role="img"
    aria-label="A map of a tidal bay, with its reeds, its creeks and a village on stilts"
    tabindex="0"
    on.mount={session.show_on(element)}
    on.pointerdown={press(event)}
    on.pointermove={move(event)}
    on.pointerup={lift(event)}
    on.pointercancel={cancel(event)}
    on.wheel.prevent={session.move_map(gestures.wheel(event, always_zooms: true))}
    on.keydown={
      motion = gestures.key(event, session.window.width, session.window.height) else return
      session.move_map(motion)
    }
  ></canvas>
}

fn press(event: PointerEvent) { @pointers.press(event) }

fn move(event: PointerEvent) {
  if @pointers.move(event) is some(motion) { session.move_map(motion) }
}

fn lift(event: PointerEvent) { @pointers.lift(event) }

fn cancel(event: PointerEvent) { @pointers.cancel(event) }
