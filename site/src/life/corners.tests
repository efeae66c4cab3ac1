// Ants who are looking for food or scouting, and the corners that could hold them.
import math { tau }
import random
import shading { direction, vec2 }
import ../ground/chance { anywhere, between, scatter }
import ../hand
import ../portrait { Portrait }
import ../testing/scenes { duel, first_desert }
import ../testing/walls { try_wall }

// An ant's trail has her latest places, twice a second, back to when she was doing something else
// or two of them were over six units apart. No longer trail is within three units of one spot.
fn expect_nobody_to_linger(edit world: World, seconds: Int) {
  var trails = List<List<Vec2>>()
  for _ in 0..seconds * 2 {
    for _ in 0..ticks_per_second / 2 { world.step() }
    trails.grow_by(world.bodies.size - trails.size, [])
    for id, edit trail in trails {
      at = world.bodies[id].at
      if Portrait.of(world, id).activity is not :roaming | :scouting { trail.clear() }
      if trail.find_last_where(place => field.distance(place, at) > 6) is some(far) {
        trail.remove_range(0, far + 1)
      }

      trail.push(at)
      expect trail.size < 30 * 2
    }
  }
}

test "in ten minutes, nobody sticks where a wall meets the edge of the first desert" {
  set_time_limit(12m)
  var world = first_desert()
  walls: List<(Vec2, Vec2)> = [
    (vec2(160, 2), vec2(160, 98)),
    (vec2(100, 98), vec2(178, 60)),
    (vec2(140, 70), vec2(170, 99)),
  ]
  (from, to) = each(walls)
  _ = try_wall(edit world, [from, to])
  expect_nobody_to_linger(edit world, 600)
}

// Two walls meet in a wedge or run off the field, and a stone may be lifted to leave a narrow gap.
// The ants start by running into whatever is there, on their own sand or on a rival's.
fn check_a_corner(seed: u32) {
  var world = duel(12, 0, [], seed), rng = random.new(seed)
  corner = field.keep_inside(anywhere(edit rng, -40), 2)
  for edit body in world.bodies { body.at = corner + scatter(edit rng, 1) }
  for _ in 0..2 {
    (middle, way) = (corner + scatter(edit rng, 8), direction(between(edit rng, 0, tau)))
    _ = try_wall(edit world, [middle - way * 15, middle + way * 15])
  }

  if rng.chance(0.3) {
    _ = hand.apply(edit world, :lift_stone(corner + scatter(edit rng, 8)))
  }

  for edit body in world.bodies {
    body.heading = direction(between(edit rng, 0, tau))
    for _ in 0..40 { body.shift(body.heading * 0.2, world.stones) }
    if rng.chance(0.3) { body.errand = :scout(:teal) }
  }

  expect_nobody_to_linger(edit world, 45)
}

test "no corner of any shape holds an ant who's looking for food or scouting" (seed: u32) {
  set_time_limit(4m)
  check_a_corner(seed)
}

// In the first, a stone lands on ants at the very edge. In the rest, the way home snags on a stone.
test "nor do the rare corners that a long search found" {
  check_a_corner(each(9417, 14105, 16615, 18874, 21055))
}

test "nor is one held in a busy desert, by walls or by the crowds at their gaps" {
  set_time_limit(6m)
  seed = each(10, 20, 23, 32)
  var world = World.under_way(u32(seed)), rng = random.new(seed)
  for _ in 0..rng.between(1, 6) {
    _ = try_wall(edit world, [anywhere(edit rng, 0), field.keep_inside(anywhere(edit rng, -30), 0)])
  }

  for _ in 0..rng.below(3) {
    stone = rng.choice(world.stones.all) else continue
    _ = hand.apply(edit world, :lift_stone(stone.at))
  }

  expect_nobody_to_linger(edit world, 120)
}
