// The page: it keeps the picture up to date, and lets the pointer move the view.
import browser
import gpu
import graphics
import extra/gestures
import ./lens { Lens }
import ./scene { Scene }
import ./world { World }

var screen: HTMLCanvasElement? = none
var has_gpu: Bool? = none
var lens = Lens {}

// A browser may take its GPU away, as after a long sleep, and then have none for a while.
task find_gpu {
  loop {
    @has_gpu = await gpu.start()
    if @has_gpu == true {
      await gpu.lost()
      @has_gpu = none
    }

    await sleep(2s)
  }
}

task play {
  run while @has_gpu == true and @screen is some(canvas)

  var world = World(), last_frame = await Window.next_frame()
  picture = Scene(world.grounds)
  loop {
    now = await Window.next_frame()

    // A hidden tab gets no frames, so the gap is limited.
    world.step(F32(min(now - last_frame, 500.0) / 1000.0))
    last_frame = now
    graphics.resize_to_display(canvas)
    (width, height) = Window.size()
    @lens = Lens { ..@lens, width: F64(width), height: F64(height) }
    picture.draw(canvas, world, @lens)
  }
}

view Page() {
  <main>
    <canvas
      role="img"
      aria-label="Fields of parked cars at a festival, seen from above."
      on.mount={@screen = element}
      on.wheel.prevent={@lens.follow(gestures.wheel(event, always_zooms: true))}
    ></canvas>
    if @has_gpu == false { <p>"This page needs WebGPU."</p> }
  </main>
}
