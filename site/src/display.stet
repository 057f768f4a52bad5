// The canvas, and the GPU that draws on it, which may be late or go away.
import browser
import gpu
import ./draw/scene { Scene }

pub var canvas: HTMLCanvasElement? = none
pub var scene: Scene? = none

// This is none while a GPU is being sought.
pub var has_gpu: Bool? = none

var has_drawn = false

// When the map first showed, on the clock that stamps events.
var shown_at: F64? = none

pub live has_shown = @shown_at is not none

pub fn show_on(element: HTMLCanvasElement) { @canvas = element }

pub fn note_frame() { @has_drawn = true }

// A busy page hears of an event late, so this goes by the event's own time stamp.
pub fn had_shown_by(time_stamp: F64) -> Bool { @shown_at is some(shown) and shown <= time_stamp }

// A browser may take its GPU away, as after a long sleep, and then have none for a while. The
// scene's buffers go with it, so only this task makes a scene, and it keeps it no longer.
task find_gpu {
  loop {
    @has_gpu = await gpu.start()
    if @has_gpu == true {
      @scene = Scene()
      await gpu.lost()
      @scene = none
      @has_gpu = none
    }

    await sleep(2s)
  }
}

// A GPU can take seconds over its first frame. It answers a read only once that's done.
task await_first_picture {
  run while @has_drawn and @has_gpu == true and @shown_at is none

  _ = await gpu.Buffer.of([u32(0)]).read()
  @shown_at = browser.window.performance.now()
}
