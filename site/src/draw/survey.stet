// A survey of the territory, as a texture that shaders can read borders from.
import gpu
import graphics { Texture, create_writable_texture }
import shading { Rgba, Vec2, Vec4, floor, noise, rgba, vec2, vec4 }
import ../ground/field
import ../rules/colony { Colony }

pub type Survey { texture: Texture }

// `margin` is how far the holder's pull is ahead of the next colony's, and is zero on a border.
pub data Holding { holder: Colony, margin: F32 }

pub fn Survey.new() -> Survey {
  Survey { texture: create_writable_texture(field.columns, field.rows) }
}

// Takes what Territory.survey returns.
pub fn Survey.load(self, cells: [Vec4]) {
  pulls = gpu.Buffer.of(cells)
  @texture.fill((column, row) => {
    pull = try pulls.items().get(row *% field.columns +% column)
    rgba(pull.x, pull.y, pull.z, pull.w)
  })
}

// Borders are drawn a little crooked, as if they followed the lie of the land.
pub fn crooked(place: Vec2) -> Vec2 {
  broad = vec2(noise(place * 0.11), noise(place * 0.11 + vec2(31, 17))) - vec2(0.5, 0.5)
  fine = vec2(noise(place * 0.45), noise(place * 0.45 + vec2(7, 43))) - vec2(0.5, 0.5)
  place + broad * 3 + fine * 0.6
}

pub fn Survey.holding_at(self, place: Vec2) -> Holding { holding_of(@smooth_sample(place)) }

// Most places are far from any border, and one sample of each survey is enough to show it.
pub fn Survey.differs_from(self, other: Survey, place: Vec2) -> Bool {
  rough =
    holding_of((@texture.sample(place / field.size) + other.texture.sample(place / field.size)) / 2)
  rough.margin < 8 and @holding_at(place).holder != other.holding_at(place).holder
}

fn holding_of(pulls: Rgba) -> Holding {
  (first_pair, second_pair) = (max(pulls.r, pulls.g), max(pulls.b, pulls.a))
  runner_up = max(min(first_pair, second_pair), max(min(pulls.r, pulls.g), min(pulls.b, pulls.a)))
  holder: Colony = if first_pair >= second_pair {
    if pulls.r >= pulls.g { :coral } else { :indigo }
  } else {
    if pulls.b >= pulls.a { :saffron } else { :teal }
  }

  Holding { holder, margin: max(first_pair, second_pair) - runner_up }
}

// Four blended samples, half a cell apart each way, round off the corners between cells.
fn Survey.smooth_sample(self, place: Vec2) -> Rgba {
  uv = place / field.size
  half = vec2(field.cell_size, field.cell_size) * 0.5 / field.size
  other = vec2(half.x, -half.y)
  (
    @texture.sample(uv + half) + @texture.sample(uv - half) + @texture.sample(uv + other)
      + @texture.sample(uv - other)
  ) / 4
}
