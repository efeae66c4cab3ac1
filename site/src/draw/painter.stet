// Draws a world, from the sand upward. A Painter owns everything that's kept on the GPU, so the
// world carries on if the GPU is lost.
import browser
import gpu
import graphics { Frame, RenderPass, Texture }
import shading { Camera2d, black, transparent }
import ../world { World }
import ./bands { Bands }
import ./limbs { Limb }
import ./sand
import ./scene { Scene, shadow_on }
import ./scrub { plant }
import ./survey { Survey }

// `surveyed_at` is how many times the territory had changed when `survey` was loaded.
pub type Painter { survey: Survey, surveyed_at: Int? = none, bands: Bands, scrub: gpu.Buffer<Limb> }

pub fn Painter.new() -> Painter {
  Painter { survey: Survey(), bands: Bands(), scrub: gpu.Buffer.of(plant()) }
}

pub fn Painter.draw(
  edit self,
  canvas: HTMLCanvasElement,
  world: World,
  blend: F32,
  followed: Int?,
  camera: Camera2d,
) {
  @catch_up(world)
  var frame = Frame.new(canvas)
  scene = Scene(world, blend, followed, camera.size.y / F32(frame.height))
  shadows = @gather_shadows(edit frame, scene, camera)
  frame.render_to_screen(black, (edit pass) => {
    pass.camera = camera
    @draw_ground(edit pass, scene, shadows)
    scene.draw_flat_things(edit pass, shadows)
    scene.draw_standing_things(edit pass)
  })
}

fn Painter.catch_up(edit self, world: World) {
  @bands.catch_up(world.history)
  if @surveyed_at == world.territory.changes { return }
  @survey.load(world.territory.survey())
  @surveyed_at = world.territory.changes
}

// Shadows get a pass of their own, so that two which overlap are no darker than one.
fn Painter.gather_shadows(self, edit frame: Frame, scene: Scene, camera: Camera2d) -> Texture {
  frame.render_to_texture(frame.width, frame.height, transparent, format: :r8, (edit pass) => {
    pass.camera = camera
    limbs.draw_shadows(edit pass, @scrub.size, scene.shot, k => @scrub.items().get(k))
    scene.draw_shadows(edit pass)
  })
}

fn Painter.draw_ground(self, edit pass: RenderPass, scene: Scene, shadows: Texture) {
  (shot, layers) = (scene.shot, @bands.layers())
  pass.fill(
    pixel => sand.color_at(pixel.position_2d(), shadow_on(pixel, shadows), @survey, layers, shot)
  )
  limbs.draw(edit pass, @scrub.size, shot, k => @scrub.items().get(k))
}
