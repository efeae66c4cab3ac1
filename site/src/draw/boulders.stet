// The stones, and their shadows.
import shading { Quad, Rgba, Vec2, Vec3, fract, gray, mix, noise, smoothstep, srgb, vec2 }
import ../ground/field
import ../ground/stones { Stone }
import ./light { Shot, ball_normal, light_on, shadow_slant }

// A stone's place doubles as its seed, so that no two look alike.
fn seed_of(stone: Stone) -> Vec2 { stone.at * 3.7 }

// The outline is lumpy, but never far from the circle that ants walk around.
fn radius_toward(stone: Stone, offset: Vec2) -> F32 {
  around = offset.normalize_or_zero()
  stone.radius * (
    0.9 + noise(around * 1.2 + seed_of(stone)) * 0.2 + noise(around * 3.5 - seed_of(stone)) * 0.05
  )
}

pub fn quad(stone: Stone) -> Quad { Quad.square(stone.at, stone.radius * 1.2) }

pub fn color_at(stone: Stone, place: Vec2, shot: Shot) -> Rgba? {
  offset = place - stone.at
  radius = radius_toward(stone, offset)
  coverage = shot.coverage(offset.length() - radius)
  if coverage == 0 { return none }

  on_stone = offset + seed_of(stone)
  slope = vec2(
    lumps(on_stone) - lumps(on_stone + vec2(0.06, 0)),
    lumps(on_stone) - lumps(on_stone + vec2(0, 0.06)),
  )
  dome = ball_normal(offset / radius * smoothstep(-0.3, 1, offset.length() / radius) * 0.97)
  normal = (dome + Vec3.of(slope * 13, 0)).normalize_or_zero()
  rock =
    srgb(0x7b726f).mix(srgb(0xa08570), fract(stone.at.x * 7.3) * 0.6 + noise(on_stone * 0.5) * 0.4)
  speckle = 0.88 + 0.24 * noise(on_stone * 7)
  (rock * light_on(normal) * speckle).with_alpha(coverage)
}

fn lumps(place: Vec2) -> F32 {
  (noise(place * 0.5) - 0.5).abs() * -1.3 + noise(place.rotate(vec2(1.3, 0.9))) * 0.22
}

fn shadow_tip(stone: Stone) -> Vec2 { stone.at + shadow_slant * (stone.radius * 0.7) }

pub fn shadow_quad(stone: Stone) -> Quad {
  Quad.stroke(stone.at, shadow_tip(stone), stone.radius * 1.4)
}

pub fn shadow_at(stone: Stone, place: Vec2) -> F32 {
  spine = field.nearest_on_line(place, stone.at, shadow_tip(stone))
  along = field.distance(spine, stone.at) / stone.radius
  radius = radius_toward(stone, place - spine) * mix(1.03, 0.88, along)
  smoothstep(0.3, -0.2, field.distance(place, spine) - radius)
}
