// A nest is a crater of colored grit. Its honeypots, who are ants too, stand around the entrance
// and swell with the colony's honey.
import math { tau }
import shading { Quad, Rgba, Vec2, Vec3, direction, exp, noise, saturate, smoothstep, srgb, vec2 }
import ./ants { Figure }
import ./light { Paint, Shot, light_on }

const entrance = srgb(0x1c1010)
const radius: F32 = 7
const honeypots = 9
const drops_per_honeypot: F32 = 30

pub data Nest { at: Vec2, paint: Paint }

pub fn Nest.quad(self) -> Quad { Quad.square(@at, radius) }

pub fn Nest.color_at(self, place: Vec2, shadow: F32, shot: Shot) -> Rgba {
  offset = place - @at
  out = offset.length() + (noise(place * 0.8) - 0.5) * 0.5
  rim = (out - 4.9) / 1.1
  slope = rim * exp(-rim * rim) * 1.3 - smoothstep(3.5, 0.5, out) * 0.8

  // The crater is heaped from grains, which lie loose around its foot.
  (grain, next) = (grit(place), grit(place + vec2(0.04, 0.03)))
  normal = Vec3.of(offset.normalize_or_zero() * slope + vec2(1, 0.7) * ((grain - next) * 1.6), 1)
    .normalize_or_zero()
  color = @paint.pale.mix(@paint.bright, saturate(exp(-rim * rim) * 0.6 + grain * 0.5 - 0.1))
  lit = color * light_on(normal, shadow) * smoothstep(0.2, 2.4, out)
  lit.mix(entrance, shot.coverage(out - 1.1)).with_alpha(shot.coverage(out - 5.3 - grain * 1.5))
}

fn grit(place: Vec2) -> F32 {
  noise(place.rotate(vec2(3.1, 2.3))) * 0.6 + noise(place.rotate(vec2(-2.9, 7.7))) * 0.4
}

// The honeypots fill one at a time.
pub fn Nest.add_honeypots(self, edit figures: List<Figure>, honey: Size) {
  for k in 0..honeypots {
    outward = direction(F32(k) * tau / honeypots + @at.y)
    belly = saturate(F32(honey) / drops_per_honeypot - F32(k)).sqrt()
    if belly == 0 { break }
    figures.push(Figure {
      at: @at + outward * 2.4,
      heading: outward * -1,
      paint: @paint,
      quirk: F32(k),
      belly,
    })
  }
}
