// Draws a world, from the sand upward. A Painter owns everything that's kept on the GPU, so the
// world carries on if the GPU is lost.
import browser
import gpu
import graphics { Frame, RenderPass }
import shading { Camera2d, black, gray, transparent }
import ../rules/tally { ticks_per_second }
import ../world { World }
import ./boulders
import ./light { Shot }
import ./sand
import ./survey { Survey }

pub type Painter { survey: Survey }

pub fn Painter.new() -> Painter { Painter { survey: Survey() } }

pub fn Painter.draw(edit self, canvas: HTMLCanvasElement, world: World, camera: Camera2d) {
  @survey.load(world.territory.survey())

  var frame = Frame.new(canvas)
  shot = Shot {
    seconds: F32(world.tick) / ticks_per_second,
    pixel: camera.size.y / F32(frame.height),
  }

  stones = gpu.Buffer.of(world.stones.all)

  // Shadows are gathered first, so that two which overlap are no darker than one.
  shadows = frame.render_to_texture(
    frame.width,
    frame.height,
    transparent,
    format: :r8,
    (edit pass) => {
      pass.camera = camera
      pass.draw_quads(
        stones,
        :max,
        boulders.shadow_quad,
        (pixel, stone) => gray(boulders.shadow_at(stone, pixel.position_2d())).opaque(),
      )
    },
  )

  frame.render_to_screen(black, (edit pass) => {
    pass.camera = camera
    pass.fill(
      pixel => sand.color_at(pixel.position_2d(), pixel.sample(shadows, pixel.uv).r, @survey, shot)
    )
    pass.draw_quads(
      stones,
      :alpha,
      boulders.quad,
      (pixel, stone) => boulders.color_at(stone, pixel.position_2d(), shot),
    )
  })
}
