// The page: it moves the world on as time passes, and draws it on each frame.
import browser
import gpu
import graphics
import site
import ./draw/plants { Plants }
import ./draw/scene
import ./viewport { Viewport }
import ./world

const config = site.Config { wasm: ["site/src/world"] }

var screen: HTMLCanvasElement? = none
var has_gpu: Bool? = none

// A browser may take its GPU away, as after a long sleep, and then have none for a while.
task find_gpu {
  loop {
    @has_gpu = await gpu.start()
    if @has_gpu == true {
      await gpu.lost()
      @has_gpu = none
    }

    await sleep(2s)
  }
}

task play {
  run while @screen is some(canvas)

  var marsh = world.new(1), greenery: Plants? = none
  var last_frame = await Window.next_frame(), unspent = 0.0
  loop {
    now = await Window.next_frame()
    unspent += min(now - last_frame, 250.0) * 0.06
    last_frame = now
    ticks = unspent.to_int_clamped(0, 1000)
    unspent -= F64(ticks)
    if @has_gpu != true {
      greenery = none
      continue
    }

    if greenery is none { greenery = Plants() }
    ready = greenery else continue
    marsh.advance(ticks)
    graphics.resize_to_display(canvas)
    window = Viewport { width: F64(canvas.client_width), height: F64(canvas.client_height) }
    scene.draw(canvas, ready, window.camera(), marsh.report(), marsh.survey(), F32(now / 1000.0))
  }
}

view Page() {
  <main>
    <canvas role="img" aria-label="A tidal flat" on.mount={@screen = element}></canvas>
    if @has_gpu == false { <p>"This page needs WebGPU."</p> }
  </main>
}
