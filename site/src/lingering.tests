// Ants who are looking for food or scouting, and the corners that could hold them.
import shading { Vec2, vec2 }
import ./ground/field
import ./hand
import ./page/stage { first_seed }
import ./portrait { Portrait }
import ./rules/tally { ticks_per_second }
import ./world { World }

// Stones that are refused are left out, as on the page.
fn drag_wall(edit world: World, from: Vec2, to: Vec2) {
  for place in hand.places_along(from, to) { _ = hand.apply(edit world, :place_stone(place)) }
}

// An ant's trail has her latest places, twice a second, back to when she was doing something else
// or two of them were over six units apart. No longer trail is within three units of one spot.
fn expect_nobody_to_linger(edit world: World, seconds: Int) {
  var trails = List<List<Vec2>>()
  for _ in 0..seconds * 2 {
    for _ in 0..ticks_per_second / 2 { world.step() }
    trails.grow_by(world.bodies.size - trails.size, [])
    for id, edit trail in trails {
      at = world.bodies[id].at
      if Portrait.of(world, id).activity is not :roaming | :scouting { trail.clear() }
      if trail.find_last_where(place => field.distance(place, at) > 6) is some(far) {
        trail.remove_range(0, far + 1)
      }

      trail.push(at)
      expect trail.size < 30 * 2
    }
  }
}

test "in ten minutes, nobody sticks where a wall meets the edge of the first desert" {
  set_time_limit(12m)
  var world = World.under_way(first_seed)
  walls: List<(Vec2, Vec2)> = [
    (vec2(160, 2), vec2(160, 98)),
    (vec2(100, 98), vec2(178, 60)),
    (vec2(140, 70), vec2(170, 99)),
  ]
  (from, to) = each(walls)
  drag_wall(edit world, from, to)
  expect_nobody_to_linger(edit world, 600)
}
