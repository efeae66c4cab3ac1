// The ground: rippled sand, washed with the color of whoever holds it.
import shading {
  Rgb, Rgba, Vec2, Vec3, cos, direction, exp, floor, noise, random, sin, smoothstep, srgb, vec2,
}
import ../ground/field
import ./bands { Layers }
import ./light { Paint, Shot, light_on, paint_of }
import ./survey { Survey, crooked }

const pale_sand = srgb(0xfbeed6)
const dark_sand = srgb(0xecd4ae)
const chalk = srgb(0xfff6e6)
const wind: Vec2 = direction(0.5)

pub fn color_at(place: Vec2, shadow: F32, survey: Survey, layers: Layers, shot: Shot) -> Rgb {
  bare = pale_sand.mix(dark_sand, noise(place * 0.035) * 0.7 + noise(place * 0.21) * 0.3)
  held = wash(bare, place, survey, layers, shot)
  bare.mix(held, inside_field(place)) * light_on(slope_at(place), shadow) * grain(place, shot)
}

// The colors thin out into the open desert.
fn inside_field(place: Vec2) -> F32 {
  beyond = field.distance(place, field.keep_inside(place, 9))
  smoothstep(12, 5, beyond + noise(place * 0.13) * 5 - 2.5)
}

// Each side of a border is edged in its holder's color.
fn wash(sand: Rgb, place: Vec2, survey: Survey, layers: Layers, shot: Shot) -> Rgb {
  on_map = crooked(place)
  holding = survey.holding_at(on_map)
  paint = paint_of(holding.holder)
  from_border = holding.margin / 2

  // Grains stray a little from one band into the next.
  stray = vec2(noise(place * 9), noise(place * 9 + vec2(40, 0))) - vec2(0.5, 0.5)
  shade = layers.shade_at(on_map + stray * 0.22, holding.holder)
  sand
    .mix(paint.pale, 0.42)
    .mix(band_color(paint, shade), shade.a * 0.96)
    .mix(paint.bright, 0.5 * exp(-from_border * 1.6))
    .mix(paint.bright.mix(paint.deep, 0.7), 0.85 * shot.coverage(from_border - 0.17))
}

fn band_color(paint: Paint, shade: Rgba) -> Rgb {
  deepest = paint.bright.mix(paint.second, shade.g)
  paint.pale.mix(chalk, 0.65).mix(deepest, shade.r * 0.97)
}

// The wind leaves ripples with one steep side, in patches.
fn slope_at(place: Vec2) -> Vec3 {
  phase = place.dot(wind) * 2.1 + noise(place * 0.09) * 13 + noise(place * 0.31) * 2.5
  depth = 0.03 + 0.13 * smoothstep(0.25, 0.8, noise(place * 0.05 + vec2(9, 4)))
  Vec3.of(wind * (cos(phase + 0.6 * cos(phase)) * depth), 1).normalize_or_zero()
}

// Single grains show only when they're larger than a pixel.
fn grain(place: Vec2, shot: Shot) -> F32 {
  fine = noise(place.rotate(wind * 13)) * noise(place * 11)
  specks = smoothstep(0.55, 0.7, fine) * -0.22 + smoothstep(0.08, 0.02, fine) * 0.07
  1 + (noise(place.rotate(wind * 7)) - 0.5) * 0.09 + specks * smoothstep(0.14, 0.05, shot.pixel)
}
