// The page: it steps the world, and draws it on each frame.
import browser
import gpu
import graphics
import shading { vec2 }
import ./draw/painter { Painter }
import ./page/lens { Lens }
import ./world { World }

var screen: HTMLCanvasElement? = none
var has_gpu: Bool? = none

// A browser may take its GPU away, as after a long sleep, and then have none for a while.
task find_gpu {
  loop {
    @has_gpu = await gpu.start()
    if @has_gpu == true {
      await gpu.lost()
      @has_gpu = none
    }

    await sleep(2s)
  }
}

task play {
  run while @has_gpu == true and @screen is some(canvas)

  var world = World(1), painter = Painter(), lens = Lens()
  loop {
    _ = await Window.next_frame()
    graphics.resize_to_display(canvas)
    lens.resize(vec2(F32(canvas.client_width), F32(canvas.client_height)))
    world.step()
    painter.draw(canvas, world, lens.camera())
  }
}

view Page() {
  <main>
    <canvas
      role="img"
      aria-label="A desert, divided among four colonies of ants"
      on.mount={@screen = element}
    ></canvas>
    if @has_gpu == false {
      <p role="alert">"This page needs a browser that has WebGPU."</p>
    }
  </main>
}
