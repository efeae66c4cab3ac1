// The stones, and their shadows.
import math { tau }
import shading {
  direction, exp, sin, Quad, Rgba, Vec2, Vec3, fract, gray, mix, noise, smoothstep, srgb, vec2,
}
import ../ground/field
import ../ground/stones { Stone }
import ./light { Shot, light_on, shadow_slant }

const slate = srgb(0x77706f)
const sandstone = srgb(0xa5826a)
const faces = 7

// A stone's place doubles as its seed, so that no two look alike.
fn quirk(stone: Stone, k: Int) -> F32 {
  fract(sin(stone.at.x * 1.3 + stone.at.y * 2.9 + F32(k) * 7.1) * 91)
}

// A stone is a ball with flat faces chipped from it. `out` is 0 in the middle and 1 on the outline,
// which is never far from the circle that ants walk around. `slope` is the way that the face leans.
data Shape { out: F32, slope: Vec2 }

fn shape_at(stone: Stone, offset: Vec2) -> Shape {
  point = offset / stone.radius

  // The top is one more face. Weighing the faces, and not just taking the nearest, wears the edges.
  tilt = direction(quirk(stone, 20) * tau) * 0.25
  var total = exp((0.55 + point.dot(tilt)) * 22), slope = tilt * total, out = point.length() / 1.14
  for k in 0..faces {
    outward = direction((F32(k) + quirk(stone, k) * 0.7) * tau / faces + stone.at.x)
    reach = point.dot(outward) / (0.9 + quirk(stone, k + 9) * 0.16)
    weight = exp(reach * 22)
    total += weight
    slope += outward * (weight * (0.5 + reach * reach))
    out = max(out, reach)
  }

  Shape { out: out + (noise(offset * 1.3 + stone.at) - 0.5) * 0.06, slope: slope / total }
}

pub fn quad(stone: Stone) -> Quad { Quad.square(stone.at, stone.radius * 1.25) }

pub fn color_at(stone: Stone, place: Vec2, shot: Shot) -> Rgba? {
  shape = shape_at(stone, place - stone.at)
  coverage = shot.coverage((shape.out - 1) * stone.radius)
  if coverage == 0 { return none }

  on_stone = place + stone.at * 2.7
  pits = vec2(noise(on_stone * 1.7), noise(on_stone * 1.7 + vec2(9, 5))) - vec2(0.5, 0.5)
  normal = Vec3.of(shape.slope + pits * 0.35, 1).normalize_or_zero()
  rock = slate.mix(sandstone, quirk(stone, 30) * 0.7 + noise(on_stone * 0.5) * 0.3)
  (rock * light_on(normal) * (0.88 + 0.24 * noise(on_stone.rotate(vec2(7, 5))))).with_alpha(
    coverage
  )
}

fn shadow_tip(stone: Stone) -> Vec2 { stone.at + shadow_slant * (stone.radius * 0.7) }

pub fn shadow_quad(stone: Stone) -> Quad {
  Quad.stroke(stone.at, shadow_tip(stone), stone.radius * 1.4)
}

pub fn shadow_at(stone: Stone, place: Vec2) -> F32 {
  spine = field.nearest_on_line(place, stone.at, shadow_tip(stone))
  along = field.distance(spine, stone.at) / stone.radius
  smoothstep(
    0.25,
    -0.15,
    (shape_at(stone, place - spine).out - mix(1.04, 0.85, along)) * stone.radius,
  )
}
