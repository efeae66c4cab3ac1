// The low desert sun, and the colors that it falls on.
import shading { Rgb, Rgba, white, Vec2, Vec3, rgb, saturate, smoothstep, srgb, vec2, vec3 }
import ../rules/colony { Colony }

// Where the shadow falls of something that's one unit above the sand. The sun is low, so that an
// ant on stilts casts a shadow that shows it.
pub const shadow_slant: Vec2 = vec2(0.95, 0.7)
const to_sun: Vec3 = Vec3.of(shadow_slant * -1, 1).normalize_or_zero()

const sunlight = rgb(0.86, 0.76, 0.62)
const skylight = rgb(0.44, 0.47, 0.58)

// What a shader needs to know of the moment. `pixel` is the width of one pixel, in the field's
// units.
pub data Shot { seconds: F32, pixel: F32 }

// How much of a pixel a shape covers, given the distance to its outline, which is negative inside.
pub fn Shot.coverage(self, outside: F32) -> F32 { smoothstep(@pixel * 0.7, @pixel * -0.7, outside) }

// The light that falls on a surface, of which `shadow` is hidden from the sun.
pub fn light_on(normal: Vec3, shadow: F32 = 0) -> Rgb {
  skylight * (0.55 + 0.45 * normal.z) + sunlight * (saturate(normal.dot(to_sun)) * (1 - shadow))
}

// What a shadow does to a flat color.
pub fn dimming(shadow: F32) -> Rgba { white.mix(rgb(0.42, 0.47, 0.58), shadow).opaque() }

// The sun's reflection in something shiny, from 0 to 1.
pub fn glint(normal: Vec3) -> F32 {
  saturate(normal.dot((to_sun + vec3(0, 0, 1)).normalize_or_zero())).powi(28)
}

// The normal of a ball of radius 1, at a point that's `offset` from its middle.
pub fn ball_normal(offset: Vec2) -> Vec3 {
  Vec3.of(offset, max(1 - offset.length_squared(), 0).sqrt()).normalize_or_zero()
}

// A colony's ants are `deep`, its marks are `bright` and its sand is `pale`. Some of its bands lean
// to a `second` color.
pub data Paint { deep: Rgb, bright: Rgb, pale: Rgb, second: Rgb }

const coral = paint(0x9c1f12, 0xe8603f, 0xfdc3a8, 0xe0587a)
const indigo = paint(0x2c2380, 0x7468cf, 0xb9c2ff, 0x4f8fdc)
const saffron = paint(0x6e4400, 0xe9a511, 0xfde68f, 0xb9b52e)
const teal = paint(0x04565a, 0x1fa89e, 0x9aeadc, 0x5cb86a)

pub table paint_of(colony: Colony) -> Paint {
  :coral   => coral
  :indigo  => indigo
  :saffron => saffron
  :teal    => teal
}

fn paint(deep: u32, bright: u32, pale: u32, second: u32) -> Paint {
  Paint { deep: srgb(deep), bright: srgb(bright), pale: srgb(pale), second: srgb(second) }
}

// For an ant who's hidden, and so isn't being counted.
pub fn Paint.faded(self) -> Paint { Paint { ..self, deep: @deep.mix(@pale, 0.4), bright: @pale } }
