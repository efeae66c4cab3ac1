// Draws a world, from the sand upward. A Painter owns everything that's kept on the GPU, so the
// world carries on if the GPU is lost.
import browser
import gpu
import graphics { Frame, RenderPass }
import shading { Camera2d, black, gray, transparent }
import ../rules/tally { ticks_per_second }
import ../world { World }
import ../ground/stones { Stone }
import ../life/body { tick_seconds }
import ./ants { Figure, limbs_each }
import ./bands { Bands }
import ./boulders
import ./cast
import ./limbs { Limb }
import ./marks { Mark }
import ./nests { Nest }
import ./light { Shot, dimming }
import ./sand
import ./scrub { plant }
import ./survey { Survey }

pub type Painter { survey: Survey, bands: Bands, scrub: gpu.Buffer<Limb>, surveyed_at: Int? = none }

pub fn Painter.new() -> Painter {
  Painter { survey: Survey(), bands: Bands(), scrub: gpu.Buffer.of(plant()) }
}

pub fn Painter.draw(
  edit self,
  canvas: HTMLCanvasElement,
  world: World,
  blend: F32,
  followed: Int?,
  camera: Camera2d,
) {
  if @surveyed_at != world.territory.changes {
    @survey.load(world.territory.survey())
    @surveyed_at = world.territory.changes
  }

  @bands.catch_up(world.history)

  var frame = Frame.new(canvas)
  scene = Scene(world, blend, followed, camera.size.y / F32(frame.height))

  // Shadows are gathered first, so that two which overlap are no darker than one.
  shadows = frame.render_to_texture(
    frame.width,
    frame.height,
    transparent,
    format: :r8,
    (edit pass) => {
      pass.camera = camera
      limbs.draw_shadows(edit pass, @scrub.size, scene.shot, k => @scrub.items().get(k))
      scene.draw_shadows(edit pass)
    },
  )

  frame.render_to_screen(black, (edit pass) => {
    pass.camera = camera
    (shot, layers) = (scene.shot, @bands.layers())
    pass.fill(
      pixel => sand.color_at(
        pixel.position_2d(),
        pixel.sample(shadows, pixel.uv).r,
        @survey,
        layers,
        shot,
      )
    )
    limbs.draw(edit pass, @scrub.size, shot, k => @scrub.items().get(k))
    pass.draw_quads(
      scene.nests,
      :alpha,
      nest => nest.quad(),
      (pixel, nest) => nest.color_at(
        pixel.position_2d(),
        shadows.load(pixel.column(), pixel.row()).r,
        shot,
      ),
    )
    pass.draw_quads(
      scene.marks,
      :alpha,
      mark => mark.quad(),
      (pixel, mark) => {
        mark.color_at(pixel.position_2d(), shot)
          * dimming(shadows.load(pixel.column(), pixel.row()).r)
      },
    )
    scene.draw_things(edit pass)
  })
}

// Everything that stands on the sand, for one frame.
data Scene {
  shot: Shot,
  nests: gpu.Buffer<Nest>,
  marks: gpu.Buffer<Mark>,
  drops: gpu.Buffer<Limb>,
  figures: gpu.Buffer<Figure>,
  stones: gpu.Buffer<Stone>,
}

fn Scene.new(world: World, blend: F32, followed: Int?, pixel: F32) -> Scene {
  // The clock starts over each hour, so that an F32 can hold it.
  seconds = (F32(world.tick % (3600 * ticks_per_second)) + blend) * tick_seconds
  Scene {
    shot: Shot { seconds, pixel },
    nests: gpu.Buffer.of(cast.nests_of(world)),
    marks: gpu.Buffer.of(cast.marks_of(world, blend, followed)),
    drops: gpu.Buffer.of(cast.drops_of(world, blend)),
    figures: gpu.Buffer.of(cast.figures_of(world, blend)),
    stones: gpu.Buffer.of(world.stones.all),
  }
}

fn Scene.draw_shadows(self, edit pass: RenderPass) {
  limbs.draw_shadows(edit pass, @drops.size, @shot, k => @drops.items().get(k))
  limbs.draw_shadows(
    edit pass,
    @figures.size * limbs_each,
    @shot,
    k => limb_of(@figures.items(), k, @shot),
  )
  pass.draw_quads(
    @stones,
    :max,
    boulders.shadow_quad,
    (pixel, stone) => gray(boulders.shadow_at(stone, pixel.position_2d())).opaque(),
  )
}

fn Scene.draw_things(self, edit pass: RenderPass) {
  limbs.draw(edit pass, @drops.size, @shot, k => @drops.items().get(k))
  limbs.draw(edit pass, @figures.size * limbs_each, @shot, k => limb_of(@figures.items(), k, @shot))
  pass.draw_quads(
    @stones,
    :alpha,
    boulders.quad,
    (pixel, stone) => boulders.color_at(stone, pixel.position_2d(), @shot),
  )
}

fn limb_of(figures: [Figure], k: Size, shot: Shot) -> Limb? {
  (try figures.get(k / limbs_each)).limb(k % limbs_each, shot)
}
