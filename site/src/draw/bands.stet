// The bands that a moving front leaves. Whatever sand changes hands between two of the world's
// surveys gets one shade, so a slow advance leaves fine lines and a rout leaves broad stripes.
import graphics { Texture, create_writable_texture }
import shading { Rgba, Vec2, random, rgba, vec2 }
import ../ground/field
import ../ground/history { History }
import ../rules/colony { Colony }
import ./survey { Survey }

const texels_per_unit = 8

// A texel has only the shade, since the color is always that of whoever holds it now. `latest` is
// the last survey that has been laid down, and `laid` is its number.
pub type Bands { shades: Texture, latest: Survey, spare: Survey, laid: Int? = none }

pub fn Bands.new() -> Bands {
  size = field.size * texels_per_unit
  Bands {
    shades: create_writable_texture(
      size.x.to_int_clamped(1, 8192),
      size.y.to_int_clamped(1, 8192),
      format: :rgba8,
    ),
    latest: Survey(),
    spare: Survey(),
  }
}

// Lays down each survey that hasn't been yet.
pub fn Bands.catch_up(edit self, history: History) {
  for entry in history.entries {
    if @laid is some(laid) and entry.number <= laid { continue }
    swap(edit @latest, edit @spare)
    @latest.load(entry.survey)
    if @laid is not none { lay(@shades, @spare, @latest, shade_of(entry.number)) }
    @laid = entry.number
  }
}

fn lay(shades: Texture, before: Survey, after: Survey, shade: Rgba) {
  shades.fill((column, row) => {
    place = vec2(F32(column) + 0.5, F32(row) + 0.5) / texels_per_unit
    if after.differs_from(before, place) { shade } else { none }
  })
}

// Red is how deep the color is, and green is how far it leans to the colony's second color. Deep
// and pale bands take turns, so that neighbors always stand apart.
fn shade_of(number: Int) -> Rgba {
  depth = F32(number % 2) * 0.62 + random(number) * 0.38
  rgba(depth, random(number + 7919).powi(2), 0, 1)
}

// The band that's still being made isn't in the texture yet, so it's found from the surveys.
pub data Layers { shades: Texture, latest: Survey, next_shade: Rgba }

pub fn Bands.layers(self) -> Layers {
  Layers { shades: @shades, latest: @latest, next_shade: shade_of((@laid else 0) + 1) }
}

// Its alpha is zero where the sand has never changed hands.
pub fn Layers.shade_at(self, place: Vec2, holder: Colony) -> Rgba {
  if @latest.holding_at(place).holder != holder { return @next_shade }
  @shades.sample(place / field.size)
}
