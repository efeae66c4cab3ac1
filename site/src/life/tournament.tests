import shading { vec2 }
import ../ground/stones { Stone, wall_at }
import ../world { duel, run_for }
import ./contest

// Every ant of both colonies is called to one tournament, halfway between their nests.
pub fn showdown(corals: Size, teals: Size, stones: [Stone], seed: Int) -> World {
  var world = duel(corals, teals, stones, seed)
  id = open(edit world, :coral, :teal, vec2(90, 50)) else panic("that's their border")
  for ant in 0..world.bodies.size { _ = contest.call(edit world, ant, id) }
  world
}

pub fn held_in(world: World) -> read Tournament { world.tournaments.get(0) else panic("it's over") }

test "even sides know it, and the border hardly moves" {
  var world = showdown(30, 30, [], each(1..4))
  run_for(edit world, 30)
  expect held_in(world).sides.all(side => 75 < side.odds < 130)
  expect held_in(world).at.x.is_near(90, 4)
}

test "on open sand, the larger side waits longer and takes ground" {
  var world = showdown(50, 25, [], each(1..4))
  run_for(edit world, 40)
  expect held_in(world).sides[0].odds < 70 and held_in(world).sides[1].odds > 130
  expect world.territory.holder_at(vec2(99, 50)) == :coral
}

test "the border follows what the ants believe, and not how many they are" {
  var world = showdown(50, 25, [], 1)
  for id, edit body in world.bodies {
    body.at = vec2(90, 50)
    if id >= 50 {
      for _ in 0..400 { world.roster.keep_waiting(id) }
    }
  }

  advance_all(edit world, 30)
  expect held_in(world).at.x < 89.6
}

test "rivals who meet at a border start a tournament there" {
  var world = duel(80, 80, [])
  run_for(edit world, 40)
  expect world.tournaments_held > 0
  expect world.roster.ants.any(ant => ant.duty is :displaying(_))
}

test "a tournament isn't opened away from the border, or on top of another" {
  var world = showdown(5, 5, [], 1)
  expect open(edit world, :coral, :teal, vec2(90, 60)) is none
  world.tournaments.clear()
  expect open(edit world, :coral, :teal, vec2(70, 50)) is none
}

test "everyone goes back to foraging when a tournament ends" {
  var world = showdown(20, 20, [], 1)
  run_for(edit world, 15)
  world.tournaments.clear()
  run_for(edit world, 7)
  expect world.bodies.all(body => body.tournament() != 0)
}
