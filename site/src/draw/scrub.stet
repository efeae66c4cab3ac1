// Tufts of dry grass and a litter of pebbles. They're only scenery, and thin out toward the middle
// of the field, where the ants are.
import math { tau }
import shading { Vec2, Vec3, direction, mix, random, smoothstep, srgb, vec2 }
import ../ground/field
import ./limbs { Limb }

// A window of another shape than the field shows this much of the desert around it.
const surround: F32 = 45

pub fn plant() -> List<Limb> {
  var scrub = List<Limb>()
  for k in 0..1500 {
    seed = k * 8
    place = (field.size + vec2(2, 2) * surround) * vec2(random(seed), random(seed + 1))
      - vec2(1, 1) * surround
    wildness = smoothstep(0, 14, field.distance(place, field.keep_inside(place, 9)))
    if random(seed + 2) < wildness * 0.075 {
      add_tuft(edit scrub, place, seed * 100)
    } else if random(seed + 3) < 0.15 + wildness * 0.6 {
      scrub.push(pebble(place, mix(0.1, 0.2 + wildness * 0.45, random(seed + 4).powi(3)), seed + 5))
    }
  }

  scrub
}

fn pebble(place: Vec2, radius: F32, seed: Int) -> Limb {
  Limb {
    from: Vec3.of(place, radius * 0.4),
    to: Vec3.of(place + direction(random(seed) * tau) * (radius * 0.6), radius * 0.4),
    radius,
    color: srgb(0xa8917c).mix(srgb(0xe6d5bb), random(seed + 1)),
    is_egg: true,
  }
}

// Each blade rises from the middle, and bends outward at the top.
fn add_tuft(edit scrub: List<Limb>, place: Vec2, seed: Int) {
  size = mix(1.6, 3.6, random(seed))
  for k in 0..30 {
    outward =
      direction(random(seed + 3 * k + 1) * tau) * (size * mix(0.35, 1, random(seed + 3 * k + 2)))
    color = srgb(0x7f8c5a).mix(srgb(0xcbb26e), random(seed + 3 * k + 3))
    bend = Vec3.of(place + outward * 0.55, size * 0.55)
    scrub.push(Limb {
      from: Vec3.of(place + outward * 0.1, 0),
      to: bend,
      radius: 0.075,
      color: color * 0.7,
    })

    scrub.push(Limb {
      from: bend,
      to: Vec3.of(place + outward.rotate(direction(0.15)), size * 0.65),
      radius: 0.05,
      color,
    })
  }
}
