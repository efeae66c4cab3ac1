// Everything that lies or stands on the sand, for one frame.
import gpu
import graphics { Fragment, RenderPass, Texture }
import shading { gray }
import ../ground/stones { Stone }
import ../life/body { tick_seconds }
import ../rules/tally { ticks_per_second }
import ../world { World }
import ./ants { Figure, limbs_each }
import ./boulders
import ./cast
import ./light { Shot, dimming }
import ./limbs { Limb }
import ./marks { Mark }
import ./nests { Nest }

pub type Scene {
  pub readonly shot: Shot,
  nests: gpu.Buffer<Nest>,
  marks: gpu.Buffer<Mark>,
  drops_and_eggs: gpu.Buffer<Limb>,
  figures: gpu.Buffer<Figure>,
  stones: gpu.Buffer<Stone>,
}

pub fn Scene.new(world: World, blend: F32, followed: Int?, pixel: F32) -> Scene {
  // The clock starts over each hour, so that an F32 can hold it.
  seconds = (F32(world.tick % (3600 * ticks_per_second)) + blend) * tick_seconds
  Scene {
    shot: Shot { seconds, pixel },
    nests: gpu.Buffer.of(cast.nests_of(world)),
    marks: gpu.Buffer.of(cast.marks_of(world, blend, followed)),
    drops_and_eggs: gpu.Buffer.of(cast.eggs_of(world) + cast.drops_of(world, blend)),
    figures: gpu.Buffer.of(cast.figures_of(world, blend)),
    stones: gpu.Buffer.of(world.stones.all),
  }
}

pub fn Scene.draw_shadows(self, edit pass: RenderPass) {
  limbs.draw_shadows(edit pass, @drops_and_eggs.size, @shot, k => @drops_and_eggs.items().get(k))
  limbs.draw_shadows(edit pass, @limb_count(), @shot, k => limb_of(@figures.items(), k, @shot))
  pass.draw_quads(
    @stones,
    :max,
    boulders.shadow_quad,
    (pixel, stone) => gray(boulders.shadow_at(stone, pixel.position_2d())).opaque(),
  )
}

// Nests and marks are part of the ground, so shadows fall on them.
pub fn Scene.draw_flat_things(self, edit pass: RenderPass, shadows: Texture) {
  pass.draw_quads(
    @nests,
    :alpha,
    nest => nest.quad(),
    (pixel, nest) => nest.color_at(pixel.position_2d(), shadow_on(pixel, shadows), @shot),
  )
  pass.draw_quads(
    @marks,
    :alpha,
    mark => mark.quad(),
    (pixel, mark) => mark.color_at(pixel.position_2d(), @shot) * dimming(shadow_on(pixel, shadows)),
  )
}

pub fn Scene.draw_standing_things(self, edit pass: RenderPass) {
  limbs.draw(edit pass, @drops_and_eggs.size, @shot, k => @drops_and_eggs.items().get(k))
  limbs.draw(edit pass, @limb_count(), @shot, k => limb_of(@figures.items(), k, @shot))
  pass.draw_quads(
    @stones,
    :alpha,
    boulders.quad,
    (pixel, stone) => boulders.color_at(stone, pixel.position_2d(), @shot),
  )
}

pub fn shadow_on(pixel: Fragment, shadows: Texture) -> F32 {
  shadows.load(pixel.column(), pixel.row()).r
}

fn Scene.limb_count(self) -> Size { @figures.size * limbs_each }

fn limb_of(figures: [Figure], k: Size, shot: Shot) -> Limb? {
  (try figures.get(k / limbs_each)).limb(k % limbs_each, shot)
}
