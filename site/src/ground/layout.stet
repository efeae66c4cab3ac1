// Where the nests and the first stones go.
import random { Rng }
import shading { Vec2, vec2 }
import ../rules/colony { Colony, colony_count }
import ./chance { anywhere, between, scatter }
import ./field
import ./stones { Stone }

// No stone may come this near a nest.
pub const nest_yard: F32 = 8

pub data Layout { nests: [Vec2; colony_count], stones: List<Stone> }

// The largest colony lives in the middle, and the smallest behind a wall with one narrow gap. Each
// desert moves them about a little, and may be mirrored.
pub fn Layout.new(edit rng: Rng) -> Layout {
  var nests = [vec2(78, 38), vec2(130, 84), vec2(18, 66), vec2(150, 28)]
  (flips_across, flips_down) = (rng.chance(0.5), rng.chance(0.5))
  for edit nest in nests {
    nest += scatter(edit rng, 5)
    if flips_across { nest.x = field.size.x - nest.x }
    if flips_down { nest.y = field.size.y - nest.y }
  }

  var stones = wall_between(nests[Int(Colony.coral)], nests[Int(Colony.teal)], edit rng)
  for _ in 0..12 {
    boulder = Stone { at: anywhere(edit rng, 4), radius: between(edit rng, 1.6, 4.2) }
    is_clear = nests.all(nest => not boulder.is_within(nest, 2 * nest_yard))
      and stones.all(stone => not boulder.is_within(stone.at, 14))
    if is_clear { stones.push(boulder) }
  }

  Layout { nests, stones }
}

// One arm of the wall is short. The other runs to the nearer edge of the field.
fn wall_between(a: Vec2, b: Vec2, edit rng: Rng) -> List<Stone> {
  (gap, forward) = (a.mix(b, 0.5), field.toward(a, b))
  var wall = List<Stone>()
  for side in [forward.perpendicular(), forward.perpendicular() * -1] {
    var edge: F32 = 1.9
    is_long = side.y * (gap.y - field.size.y / 2) > 0
    for k in 0..if is_long { 16 } else { 4 } {
      if field.distance(gap + side * edge, field.keep_inside(gap + side * edge, 0)) > 3 { break }
      radius = if k == 0 { 3.8 } else { between(edit rng, 2.3, 3.4) }
      stagger = if k == 0 { 0 } else { between(edit rng, -0.9, 0.9) }
      wall.push(Stone { at: gap + side * (edge + radius) + forward * stagger, radius })
      edge += radius * 2 - 1.2
    }
  }

  wall
}
