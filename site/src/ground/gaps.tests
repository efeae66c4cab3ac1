// Gaps of every width in a wall, and whether ants get through them.
import random { Rng }
import shading { direction }
import ../hand
import ../rules/tally { ticks_per_second }
import ../testing/scenes { duel }
import ./chance { between, scatter }

// Overlapping stones, from a point until they're well off the field.
fn arm(start: Vec2, way: Vec2, edit rng: Rng) -> List<Stone> {
  var stones = List<Stone>(), reached: F32 = 0
  while reached < 110 {
    radius = between(edit rng, 2.6, 3.5)
    stones.push(Stone { at: start + way * (reached + radius), radius })
    reached += 2 * radius - 1
  }

  stones
}

// Coral's ants are beyond a wall, each with a drop to take home. Half of them start by pushing as
// far into its gap as they can. `outward` points through the gap, away from the nest.
fn check_gap(wall: [Stone], gap: Vec2, outward: Vec2, is_wide_enough: Bool, edit rng: Rng) {
  var world = duel(6, 0, wall, rng.below(1000))
  for id, edit body in world.bodies {
    body.at = field.keep_inside(gap + outward * 13 + scatter(edit rng, 6), 1)
    for _ in 0..if id < 3 { 100 } else { 0 } {
      body.shift(field.toward(body.at, gap + outward * 0.3) * 0.2, world.stones)
    }

    expect world.roster.gather(id, world.roster.drop_food(1))
    body.errand = :carry_home(none)
    expect world.territory.can_reach(:coral, body.at) == is_wide_enough
  }

  var have_delivered = [false; 6]
  while world.tick < 30 * ticks_per_second and have_delivered.has(false) {
    world.step()
    for id, body in world.bodies {
      if not world.roster.ants[id].has_food { have_delivered[id] = true }
      expect is_wide_enough or (body.at - gap).dot(outward) > -2
    }
  }

  expect have_delivered == [is_wide_enough; 6]
}

const widths: List<F32> = [0.05, 0.4, 0.7, 0.95, 1.05, 1.3, 1.45, 1.55, 1.8, 2.2, 2.6, 3.1]

test "ants are led through any gap that's a unit wide, and get through no other" (seed: u32) {
  set_time_limit(2m)
  var rng = random.new(seed)
  for width in widths {
    (gap, outward) = (vec2(70, 50) + scatter(edit rng, 2), direction(between(edit rng, -0.8, 0.8)))
    (down, up) = (outward.perpendicular(), outward.perpendicular() * -1)
    wall = arm(gap + down * (width / 2), down, edit rng) + arm(gap + up * (width / 2), up, edit rng)
    check_gap(wall, gap, outward, width >= 1, edit rng)
  }
}

test "at the field's edge, they need a unit and a half" (seed: u32) {
  set_time_limit(2m)
  var rng = random.new(seed)
  for width in widths {
    (y, inward) = if rng.chance(0.5) { (0.0, vec2(0, 1)) } else { (100.0, vec2(0, -1)) }
    edge = vec2(between(edit rng, 68, 72), F32(y))
    wall = arm(edge + inward * width, inward, edit rng)
    check_gap(wall, edge + inward * (width / 2), vec2(1, 0), width >= 1.5, edit rng)
  }
}

test "a tap in the middle of a gap shuts it, between two stones or at the field's edge" {
  (width, is_at_edge) = (each(widths), each(false, true))
  var rng = random.new(1)
  top: F32 = if is_at_edge { 0 } else { 50 }
  var wall = arm(vec2(70, top + width), vec2(0, 1), edit rng)
  if not is_at_edge { wall += arm(vec2(70, top), vec2(0, -1), edit rng) }

  var world = duel(1, 1, wall)
  expect hand.apply(edit world, :place_stone(vec2(70, top + width / 2))) is none
  expect not world.territory.can_reach(:coral, vec2(135, 50))
}
