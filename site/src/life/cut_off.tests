// Foragers whom a wall has cut off from their nests.
import random
import shading { Vec2, direction, vec2 }
import ../ground/chance { between, scatter }
import ../ground/field
import ../ground/stones { Stone }
import ../rules/tally { ticks_per_second }
import ../testing/play { run_for }
import ../testing/scenes { ant_ids, duel, first_desert }
import ../testing/walls { drag_wall, lift_along }
import ../world { World }
import ./body { Errand, Post }
import ./food

fn is_cut_off(world: World, id: Int) -> Bool {
  not world.territory.can_reach(world.roster.ants[id].colony, world.bodies[id].at)
}

// Plays for a minute, and returns the ants who foraged throughout within nine units of one spot.
fn loiterers(edit world: World) -> List<Int> {
  var trails = world.bodies.map(_ => List<Vec2>())
  for _ in 0..60 {
    run_for(edit world, 1)
    trails.grow_by(world.bodies.size - trails.size, [])
    for id, body in world.bodies {
      if world.roster.ants[id].duty == :foraging { trails[id].push(body.at) }
    }
  }

  ant_ids(world).filter(id => trails[id].size == 60 and is_short(trails[id]))
}

fn is_short(trail: [Vec2]) -> Bool {
  var low = trail[0], high = trail[0]
  for place in trail { (low, high) = (low.min(place), high.max(place)) }
  trail.all(place => field.distance(place, low.mix(high, 0.5)) < 9)
}

test "ants who are cut off don't pile up against the wall, and go home when it's opened" {
  set_time_limit(4m)
  var world = first_desert()
  drag_wall(edit world, [vec2(40, 0), vec2(40, 100)])
  var began_west = world.bodies.map(body => body.at.x < 40)
  run_for(edit world, 120)
  expect loiterers(edit world).size < 5

  // Those who have hatched since began at their nests.
  began_west += world.roster.ants[began_west.size..].map(
    ant => world.territory.nest(ant.colony).x < 40
  )
  expect world.bodies.map(body => body.at.x < 40) == began_west

  var away = ant_ids(world).filter(id => is_cut_off(world, id))
  var laden = away.filter(id => world.roster.ants[id].has_food)
  expect away.size > 20 and not laden.is_empty()

  lift_along(edit world, [vec2(40, 30), vec2(40, 69)])
  ants = copy world.roster.ants
  for _ in 0..90 {
    run_for(edit world, 1)
    away.retain(id => (world.bodies[id].at.x < 40) == began_west[id])
    laden.retain(id => {
      world.roster.ants[id].has_food and world.roster.ants[id].times_called == ants[id].times_called
    })
  }

  expect away.is_empty() and laden.is_empty()
}

// The wall is at any slant, and the sand beyond it may be Coral's or Teal's. Ant 0 has a drop.
test "whatever she was doing, an ant who's cut off roams, keeps her drop, and takes it home later" (
  seed: u32,
) {
  set_time_limit(4m)
  var world = duel(7, 0, [], seed), rng = random.new(seed)
  (middle, beyond) = (vec2(between(edit rng, 70, 110), 50), direction(between(edit rng, -0.4, 0.4)))
  reach = beyond.perpendicular() * (50 / beyond.x)
  drag_wall(edit world, [middle - reach, middle + reach])

  expect world.roster.gather(0, world.roster.drop_food(1))
  expect food.drop(edit world, middle + beyond * 8, 2)
  post = Post { tournament: 0, spot: vec2(0.5, 0) }
  errands: List<Errand> = [
    :carry_home(none),
    :roam,
    :scout(:teal),
    :fetch(1),
    :contend(post),
    :run_for_help(post),
    :retreat(post),
  ]
  for id, errand in errands {
    if id >= 4 { expect world.roster.call(id) }
    world.bodies[id].errand = errand
    world.bodies[id].at = middle + beyond * 12 + scatter(edit rng, 6)
  }

  expect loiterers(edit world).is_empty()
  expect world.bodies.all(body => (body.at - middle).dot(beyond) > 0)
  expect world.roster.ants[0].has_food

  lift_along(edit world, [middle - reach / 3, middle + reach / 3])
  while world.roster.ants[0].has_food and world.tick < 120 * ticks_per_second { world.step() }
  expect not world.roster.ants[0].has_food
}

// The wall's last stone stops short of the edge, and overhangs a nook.
test "an ant who's cut off isn't caught in the corner between a wall and the edge" {
  last = F32(each(95.6, 96.0, 96.5, 97.5, 99.0))
  wall = List.filled_by(25, k => Stone { at: vec2(90, last - F32(k) * 4), radius: 3 })
  var world = duel(6, 0, wall, each(1..=3))
  for edit body in world.bodies { (body.at, body.heading) = (vec2(94, 98.5), vec2(-1, 0)) }
  expect loiterers(edit world).is_empty()
}
