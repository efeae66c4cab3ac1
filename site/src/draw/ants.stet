// An ant's anatomy. Its points are given as (forward, right, up) from the sand below her waist.
import math { pi }
import shading { Rgb, Vec2, Vec3, cos, mix, sin, srgb, vec3 }
import ./light { Paint, Shot }
import ./limbs { Limb }
import ./nectar

const honey = srgb(0xf08c10)

// `stilts` is how tall she stands, and `belly` is how far honey has swollen her. Both run from 0
// to 1, and so does `youth`, which makes her small. `quirk` keeps ants from moving in step.
pub data Figure {
  at: Vec2,
  heading: Vec2,
  paint: Paint,
  quirk: F32,
  stride: F32 = 0,
  stilts: F32 = 0,
  belly: F32 = 0,
  youth: F32 = 0,
  has_food: Bool = false,
}

pub const limbs_each = 20

// Her limbs are numbered in the order that they're drawn, from the legs up.
pub fn Figure.limb(self, number: Size, shot: Shot) -> Limb? {
  match number {
    0..=11 => @leg(number / 4, side_of(number / 2), number % 2 == 0)
    12..=15 => @antenna(side_of(number / 2), number % 2 == 0, shot)
    16 => @rod(vec3(-0.3, 0, @height()), vec3(0.3, 0, @height() + @stilts * 0.1), 0.18, @paint.deep)
    17 => @gaster()
    18 => @rod(@head(), @head() + vec3(0.1, 0, 0), 0.26, @paint.deep)
    else => if @has_food { nectar.drop_at(@in_field(@head() + vec3(0.48, 0, 0))) } else { none }
  }
}

fn side_of(number: Size) -> F32 { F32(number % 2) * 2 - 1 }

fn Figure.height(self) -> F32 { mix(0.26, 1.15, @stilts) }

fn Figure.head(self) -> Vec3 { vec3(0.58, 0, @height() + @stilts * 0.25) }

// In a display she lifts her gaster and puffs it up, to look larger.
fn Figure.gaster(self) -> Limb {
  radius = 0.34 + @stilts * 0.07 + @belly * 0.71
  base = vec3(-0.28 - radius, 0, max(@height() + @stilts * 0.15, radius))
  tip = base + vec3(-0.26 + @stilts * 0.08 + @belly * 0.2, 0, @stilts * 0.35)
  fullness = min(@belly * 4, 1)
  color = @paint.deep.mix(@paint.bright, 0.2 + @stilts * 0.35).mix(honey, fullness)
  Limb { ..@rod(base, tip, radius, color), glow: fullness }
}

// Ants walk on alternate tripods. On stilts, her knees straighten.
fn Figure.leg(self, pair: Size, side: F32, is_thigh: Bool) -> Limb {
  rank = 1 - F32(pair)
  phase = @stride * 4.2 + rank * pi + side * pi / 2
  hip = vec3(0.08 + rank * 0.14, side * 0.1, @height())
  spread = mix(1, 1.12, @stilts)
  foot = vec3(
    (rank * 0.98 - 0.1) * spread + sin(phase) * 0.27,
    side * (1.02 - rank * rank * 0.24) * spread,
    max(cos(phase), 0) * 0.12,
  )
  knee = hip.mix(foot, 0.5) + vec3(-rank * 0.1, side * 0.1, mix(0.36, 0.22, @stilts))
  color = @paint.deep * 0.7
  if is_thigh { @rod(hip, knee, 0.05, color) } else { @rod(knee, foot, 0.034, color) }
}

// In a display, she drums on her rival with her antennae.
fn Figure.antenna(self, side: F32, is_base: Bool, shot: Shot) -> Limb {
  wave = mix(sin(shot.seconds * 6 + @quirk + side), sin(shot.seconds * 19 + @quirk + side), @stilts)
  elbow = @head() + vec3(0.3, side * 0.36, 0.2)
  tip = elbow + vec3(0.46, side * 0.04 + wave * 0.2, -0.12)
  @rod(if is_base { @head() } else { tip }, elbow, 0.028, @paint.deep * 0.7)
}

// Legs and antennae are straight, and the thicker parts of her body are eggs.
fn Figure.rod(self, from: Vec3, to: Vec3, radius: F32, color: Rgb) -> Limb {
  Limb {
    from: @in_field(from),
    to: @in_field(to),
    radius: radius * @size(),
    color,
    is_egg: radius > 0.1,
  }
}

// An ant on stilts is nearer to the viewer, so she looks larger.
fn Figure.size(self) -> F32 { mix(0.85, 1.08, @stilts) * mix(1, 0.6, @youth) }

fn Figure.in_field(self, point: Vec3) -> Vec3 {
  Vec3.of(@at + point.xy().rotate(@heading) * @size(), point.z * @size())
}
