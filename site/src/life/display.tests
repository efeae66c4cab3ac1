import shading { vec2 }
import ../rules/tally { ticks_per_second }
import ../testing/play { run_for }
import ../testing/scenes { showdown }
import ../testing/walls { wall_at }

// Ant 0 has just challenged the rival, from this far away. The third ant is far off.
fn challenge(rival: Int, apart: F32, seed: Int) -> World {
  var world = showdown(1, 2, [], seed)
  for edit body in world.bodies { body.at = vec2(170, 20) }
  (world.bodies[0].at, world.bodies[rival].at) =
    (vec2(90 - apart / 2, 50), vec2(90 + apart / 2, 50))
  begin(edit world, 0, rival)
  world
}

fn ticks_until_parted(edit world: World) -> Int {
  while world.roster.ants[0].duty is :displaying(_) and world.tick < 999 { world.step() }
  world.tick
}

test "a pair close in, and circle each other on stilts, head to tail, either way around" {
  rival = each(1, 2)
  var world = challenge(rival, 6, 1), radians: F32 = 0
  run_for(edit world, 1)
  for _ in 0..2 * ticks_per_second {
    before = world.bodies[0].at - world.bodies[rival].at
    world.step()
    (first, second) = (world.bodies[0], world.bodies[rival])
    across = first.at - second.at
    radians += before.cross(across).atan2(before.dot(across))
    expect across.length().is_near(1.7, 0.3)
    expect first.heading.dot(second.heading) < -0.9 and first.heading.dot(across).abs() < 0.5
    expect first.stilts > 0.9 and second.stilts > 0.9
  }

  // That's about half a turn in two seconds.
  expect radians.is_near(if rival == 1 { -3 } else { 3 }, 0.4)
}

test "a display lasts from three and a half seconds to five and a half" (seed: u8) {
  var world = challenge(1, 2, seed)
  expect 105 <= ticks_until_parted(edit world) <= 167
}

test "a display ends even if a wall keeps the pair apart" {
  var world = challenge(1, 10, 1)
  world.stones = Stones(wall_at(90, -1))
  expect 260 <= ticks_until_parted(edit world) <= 415
  expect world.bodies[0].at.x < 90 < world.bodies[1].at.x
}
