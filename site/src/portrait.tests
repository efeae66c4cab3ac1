import shading { vec2 }
import ./life/tournament { Side }
import ./testing/scenes { duel, put_below, showdown, teal_of }
import ./testing/walls { drag_wall }

test "a portrait has her own estimate, and the truth from her side's point of view" {
  var world = showdown(1, 1, [], 1)
  for _ in 0..180 { world.roster.keep_waiting(1) }
  expect world.roster.pair(0, 1)
  edit held = world.tournaments.get(0) else panic("there's no tournament")
  held.sides = [Side { colony: :coral, present: 30 }, Side { colony: :teal, present: 10 }]

  portrait = Portrait.of(world, 1)
  expect portrait.colony == :teal and portrait.activity == :displaying
  opinion = portrait.opinion else panic("she has no opinion")
  expect opinion.encounters == 1 and opinion.usual_seconds.is_near(4, 0.01)
  expect opinion.odds == 54 and opinion.true_odds == 300
}

test "a tap picks the nearest ant, if any is near" {
  var world = duel(2, 0, [])
  (world.bodies[0].at, world.bodies[1].at) = (vec2(20, 20), vec2(22, 20))
  expect ant_near(world, vec2(21.5, 20), 4) == 1 and ant_near(world, vec2(30, 20), 4) is none
  expect Portrait.of(world, 1) == Portrait { colony: :coral, activity: :roaming, opinion: none }
}

test "a portrait says when she's going home to sleep, and when she's asleep" {
  var world = teal_of(62, 0)
  put_below(edit world, :teal, 1)
  world.bodies[0].errand = :turn_in(none)
  expect Portrait.of(world, 0).activity.words == "Going home to sleep"
  expect Portrait.of(world, 61).activity.words == "Asleep in the nest"
  expect Portrait.of(world, 61).opinion is none
}

test "a tap at a nest picks no sleeper" {
  var world = teal_of(61, 0)
  put_below(edit world, :teal, 1)
  for edit body in world.bodies[..60] { body.at = vec2(170, 50) }
  expect ant_near(world, world.territory.nest(:teal), 4) is none

  world.bodies[7].at = world.territory.nest(:teal) + vec2(3, 0)
  expect ant_near(world, world.territory.nest(:teal), 4) == 7
}

test "a forager's portrait says that she's cut off, with a drop or without, from when a wall is laid" {
  var world = duel(2, 0, [])
  for edit body in world.bodies { body.at = vec2(80, 50) }
  expect world.roster.gather(0, world.roster.drop_food(1))
  world.bodies[0].errand = :carry_home(none)
  expect Portrait.of(world, 0).activity.words == "Carrying nectar home"

  drag_wall(edit world, [vec2(70, 0), vec2(70, 100)])
  expect [0, 1].all(id => Portrait.of(world, id).activity.words == "Cut off from her nest")
}
