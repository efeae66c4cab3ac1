// A colony's eggs lie side by side on the rim of its nest, clear of the honeypots.
import shading { Vec2, Vec3, direction, srgb }
import ./limbs { Limb }

const shell = srgb(0xfffdf2)

// They're spread around the side that the sun is on.
const first_angle: F32 = 2.75
const angle_between: F32 = 0.25

pub fn egg_at(nest: Vec2, place: Size) -> Limb {
  outward = direction(first_angle + F32(place) * angle_between)
  Limb {
    from: Vec3.of(nest + outward * 5.1, 0.5),
    to: Vec3.of(nest + outward * 5.7, 0.5),
    radius: 0.5,
    color: shell,
    glow: 0.3,
    is_egg: true,
  }
}
