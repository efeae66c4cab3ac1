import shading { vec2 }
import ../testing/scenes { open_tournament, put_below, teal_of }

// Ant 0 is passing a tournament where Teal has this many, and has a hundred chances to join it.
fn joins(take world: World, present: Size) -> Bool {
  id = open_tournament(edit world)
  if edit world.tournaments.get(id) is some(held) { held.sides[1].present = present }
  world.bodies[0].at = vec2(100, 50)
  for _ in 0..100 { join_if_near(edit world, 0) }
  world.roster.ants[0].duty == :called
}

test "passers-by join until a side has ten, and one more for every four awake beyond its founders" {
  (awake, asleep, most) = each((60, 0, 10), (100, 0, 20), (103, 0, 20), (104, 0, 21), (60, 40, 10))
  var world = teal_of(awake + asleep, 200)
  put_below(edit world, :teal, asleep)
  expect joins(world, most - 1) and not joins(world, most)
}
