import shading { vec2 }
import ./life/tournament { Side, showdown }
import ./world { duel }

test "a portrait has her own estimate, and the truth from her side's point of view" {
  var world = showdown(1, 1, [], 1)
  for _ in 0..180 { world.roster.keep_waiting(1) }
  expect world.roster.pair(0, 1)
  edit held = world.tournaments.get(0) else panic("there's no tournament")
  held.sides = [Side { colony: :coral, present: 30 }, Side { colony: :teal, present: 10 }]

  portrait = Portrait.of(world, 1)
  expect portrait.colony == :teal and portrait.activity == :displaying
  opinion = portrait.opinion else panic("she has no opinion")
  expect opinion.encounters == 1 and opinion.usual_seconds.is_near(4, 0.01)
  expect opinion.odds == 54 and opinion.true_odds == 300
}

test "a tap picks the nearest ant, if any is near" {
  var world = duel(2, 0, [])
  (world.bodies[0].at, world.bodies[1].at) = (vec2(20, 20), vec2(22, 20))
  expect ant_near(world, vec2(21.5, 20), 4) == 1 and ant_near(world, vec2(30, 20), 4) is none
  expect Portrait.of(world, 1) == Portrait { colony: :coral, activity: :roaming, opinion: none }
}
