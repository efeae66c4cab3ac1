import shading { vec2 }
import ../testing/play { run_for }
import ../testing/scenes { duel }
import ../testing/walls { wall_at }

test "foragers find a pile and carry it home" {
  var world = duel(60, 0, [])
  expect food.drop(edit world, vec2(25, 30), 80)
  run_for(edit world, 80)
  expect not world.piles.has(0)
  expect world.roster.stores.honey(:coral) > world.roster.stores.honey(:teal) + 60
}

test "they leave a pile that's deep in another colony's sand" {
  var world = duel(60, 0, [])
  expect food.drop(edit world, vec2(120, 50), 80)
  run_for(edit world, 40)
  expect world.roster.stores.left_in(0) == 80
}

test "they reach a pile through a gap, but not through a wall" {
  gap = each(-1, 3)
  var world = duel(60, 0, wall_at(20, F32(gap)))
  for edit body in world.bodies { body.at = vec2(30, 50) }
  expect food.drop(edit world, vec2(12, 52), 30)

  // That usually takes 35 seconds, but can take 100 if they're slow to stumble on it.
  run_for(edit world, 180)
  expect world.roster.stores.left_in(0) == if gap > 0 { 0 } else { 30 }
}
