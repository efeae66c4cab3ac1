// The page: it steps the world, and draws it on each frame.
import browser
import gpu
import graphics
import shading { vec2 }
import ./draw/painter { Painter }
import ./page/lens { Lens }
import ./rules/tally { ticks_per_second }
import ./world { World }

var screen: HTMLCanvasElement? = none
var has_gpu: Bool? = none
var is_paused = Window.matches_media("(prefers-reduced-motion: reduce)")

// A browser may take its GPU away, as after a long sleep, and then have none for a while.
task find_gpu {
  loop {
    @has_gpu = await gpu.start()
    if @has_gpu == true {
      await gpu.lost()
      @has_gpu = none
    }

    await sleep(2s)
  }
}

task play {
  run while @has_gpu == true and @screen is some(canvas)

  var world = World.under_way(1), painter = Painter(), lens = Lens()
  var last_frame = await Window.next_frame(), ticks_due = 0.0
  loop {
    now = await Window.next_frame()

    // A hidden tab gets no frames, so the gap is limited.
    if not @is_paused {
      ticks_due += min(now - last_frame, 250.0) / 1000.0 * ticks_per_second
    }

    last_frame = now
    while ticks_due >= 1.0 {
      world.step()
      ticks_due -= 1.0
    }

    graphics.resize_to_display(canvas)
    lens.resize(vec2(F32(canvas.client_width), F32(canvas.client_height)))
    painter.draw(canvas, world, F32(ticks_due), lens.camera())
  }
}

view Page() {
  <main>
    <canvas
      role="img"
      aria-label="A desert, divided among four colonies of ants"
      on.mount={@screen = element}
    ></canvas>
    if @has_gpu == false {
      <p role="alert">"This page needs a browser that has WebGPU."</p>
    }
  </main>
}
