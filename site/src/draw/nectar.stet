// Nectar, drawn drop by drop, so that a pile shrinks as it's carried off.
import shading { Vec2, Vec3, direction, random, saturate, sqrt, srgb }
import ./limbs { Limb }

const prickly_pear = srgb(0xc2186c)

// Turning by this much each time packs points evenly around a center.
const golden_angle: F32 = 2.39996

pub fn drop_at(place: Vec3) -> Limb {
  Limb { from: place, to: place, radius: 0.33, color: prickly_pear, glow: 1 }
}

// The drops of a new pile rain down one after another. The outer ones are listed first, so that the
// top of the heap is drawn over them.
pub fn add_pile(edit drops: List<Limb>, center: Vec2, count: Size, seconds_old: F32) {
  for k in reverse 0..count {
    fall = 1 - saturate(seconds_old * 2.5 - random(k) * 0.8)
    out = sqrt(F32(k)) * (0.27 + random(k + 500) * 0.03)
    height = 0.25 + (sqrt(F32(count)) * 0.3 - out) * 0.4 + fall * fall * 9
    drop = drop_at(Vec3.of(center + direction(F32(k) * golden_angle + center.x) * out, height))
    drops.push(Limb { ..drop, radius: drop.radius * (0.85 + random(k + 900) * 0.4 + fall) })
  }
}
