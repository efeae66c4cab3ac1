// Foragers whom a wall has cut off from their nests.
import shading { Vec2, vec2 }
import ./ground/field
import ./hand
import ./page/stage { first_seed }
import ./walls { drag_stones }
import ./world { World, run_for }

fn is_cut_off(world: World, id: Int) -> Bool {
  not world.territory.home(world.roster.ants[id].colony).is_open_from(world.bodies[id].at)
}

// Plays for a minute, and returns the ants who foraged throughout within nine units of one spot.
fn loiterers(edit world: World) -> List<Int> {
  var trails = world.bodies.map(_ => List<Vec2>())
  for _ in 0..60 {
    run_for(edit world, 1)
    for id, body in world.bodies {
      if world.roster.ants[id].duty == :foraging { trails[id].push(body.at) }
    }
  }

  List.filled_by(trails.size, id => id).filter(id => trails[id].size == 60 and is_short(trails[id]))
}

fn is_short(trail: [Vec2]) -> Bool {
  var low = trail[0], high = trail[0]
  for place in trail { (low, high) = (low.min(place), high.max(place)) }
  trail.all(place => field.distance(place, low.mix(high, 0.5)) < 9)
}

test "ants who are cut off don't pile up against the wall, and go home when it's opened" {
  set_time_limit(4m)
  var world = World.under_way(first_seed)
  drag_stones(edit world, vec2(40, 0), vec2(40, 100))
  began_west = world.bodies.map(body => body.at.x < 40)
  run_for(edit world, 120)
  expect loiterers(edit world).size < 5
  expect world.bodies.map(body => body.at.x < 40) == began_west

  var away = List.filled_by(world.bodies.size, id => id).filter(id => is_cut_off(world, id))
  var laden = away.filter(id => world.roster.ants[id].has_food)
  expect away.size > 20 and not laden.is_empty()

  for y in 30..70 { _ = hand.apply(edit world, :lift_stone(vec2(40, F32(y)))) }
  ants = copy world.roster.ants
  for _ in 0..90 {
    run_for(edit world, 1)
    away.retain(id => (world.bodies[id].at.x < 40) == began_west[id])
    laden.retain(id => {
      world.roster.ants[id].has_food and world.roster.ants[id].times_called == ants[id].times_called
    })
  }

  expect away.is_empty() and laden.is_empty()
}
