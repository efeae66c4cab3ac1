// Ants and drops of nectar are built from limbs, which are rounded rods in three dimensions. The
// picture shows a limb from straight above, and only its shadow shows how high it is.
import graphics { RenderPass }
import shading { Camera2d, Rgb, Rgba, Vec2, Vec3, Vec4, clamp, gray, mix, smoothstep, vec2, white }
import ./light { Shot, ball_normal, glint, light_on, shadow_slant }

// z is the height above the sand. `glow` is how much light comes through it, from 0 to 1. An egg
// tapers toward its ends.
pub data Limb { from: Vec3, to: Vec3, radius: F32, color: Rgb, glow: F32 = 0, is_egg: Bool = false }

// A point near a limb that has been laid flat. `offset` is from the limb's middle.
data Spot { offset: Vec2, half: Vec2, radius: F32, color: Rgb, glow: F32, taper: F32 }

pub fn draw(edit pass: RenderPass, count: Size, shot: Shot, limb_of: pure fn(Size) -> Limb?) {
  camera = pass.camera
  pass.draw(
    :triangle_strip,
    4,
    count,
    :alpha,
    (corner, k) => corner_of(try limb_of(k), corner, Vec2.zero(), camera, shot),
    (_, spot, _) => spot.lit(shot),
  )
}

pub fn draw_shadows(
  edit pass: RenderPass,
  count: Size,
  shot: Shot,
  limb_of: pure fn(Size) -> Limb?,
) {
  camera = pass.camera
  pass.draw(
    :triangle_strip,
    4,
    count,
    :max,
    (corner, k) => corner_of(try limb_of(k), corner, shadow_slant, camera, shot),
    (_, spot, _) => gray(spot.coverage(shot) * (0.95 - spot.glow * 0.4)).opaque(),
  )
}

// One corner of the quad around a limb, once it has been flattened along `slant`.
fn corner_of(limb: Limb, corner: Size, slant: Vec2, camera: Camera2d, shot: Shot) -> (Vec4, Spot) {
  (from, to) = (limb.from.xy() + slant * limb.from.z, limb.to.xy() + slant * limb.to.z)
  half = (to - from) / 2
  along = half.normalize() else vec2(1, 0)
  reach = limb.radius + shot.pixel * 1.5
  offset = (half + along * reach) * (F32(corner % 2) * 2 - 1)
    + along.perpendicular() * (reach * (F32(corner / 2) * 2 - 1))
  spot = Spot {
    offset,
    half,
    radius: limb.radius,
    color: limb.color,
    glow: limb.glow,
    taper: if limb.is_egg { 1 } else { 0 },
  }

  (camera.project(from + half + offset), spot)
}

fn Spot.from_spine(self) -> Vec2 {
  along = @offset.dot(@half) / max(@half.length_squared(), 1e-6)
  stretched = along * @half.length() / (@half.length() + @radius)
  @offset - @half * mix(clamp(along, -1, 1), stretched, @taper)
}

// A leg that's thinner than a pixel is drawn a pixel wide and fainter, so that it doesn't flicker.
fn Spot.coverage(self, shot: Shot) -> F32 {
  radius = max(@radius, shot.pixel * 0.5)
  shot.coverage(@from_spine().length() - radius) * (@radius / radius).sqrt()
}

fn Spot.lit(self, shot: Shot) -> Rgba {
  offset = @from_spine() / max(@radius, shot.pixel)
  normal = ball_normal(offset)

  // Light that has come through a drop gathers on the side away from the sun.
  through = @color * (@glow * smoothstep(-0.6, 0.9, offset.dot(shadow_slant)) * normal.z * 1.6)

  // A glint would wash out a limb that's only a pixel or two across.
  shine = white * (glint(normal) * (0.22 + @glow * 0.7) * smoothstep(1, 4, @radius / shot.pixel))
  (@color * light_on(normal) * (0.55 + 0.6 * normal.z) + through + shine).with_alpha(
    @coverage(shot)
  )
}
