import shading { vec2 }
import ../rules/tally { ticks_per_second }
import ../world { duel, run_for }
import ./tournament

// Ants tire by chance, at the last tick of each second. This skips those ticks.
fn step_tirelessly(edit world: World) {
  if (world.tick + 1) % ticks_per_second == 0 { world.tick += 1 }
  world.step()
}

// Ant 0 is Coral's only contestant, and has found an opponent after this wait three times over.
fn after_waits_of(ticks: Int) -> World {
  var world = duel(30, 2, [])
  id = tournament.open(edit world, :coral, :teal, vec2(90, 50)) else panic("that's their border")
  for edit body in world.bodies[..30] { body.at = vec2(40, 45) }
  world.bodies[0].at = vec2(87, 50)
  expect call(edit world, 0, id) and call(edit world, 30, id)
  for _ in 0..3 {
    for _ in 0..ticks { world.roster.keep_waiting(0) }
    expect world.roster.pair(0, 30)
    world.roster.part(0)
  }

  world.step()
  world
}

test "an ant who has had long waits stays" {
  expect after_waits_of(150).bodies[0].errand is :contend(_)
}

test "an ant who has had short waits runs home, and three more come back with her" {
  var world = after_waits_of(25)
  expect world.bodies[0].errand is :run_for_help(_)
  while world.bodies[0].errand is :run_for_help(_) and world.tick < 300 {
    before = called_in(world, :coral)
    step_tirelessly(edit world)
    if world.bodies[0].errand is :contend(_) { expect called_in(world, :coral) == before + 3 }
  }

  expect world.bodies[0].tournament() == 0 and foraging.is_home(world, 0, 4)
}

test "an ant who hasn't had to wait retreats, and is released at the nest" {
  var world = after_waits_of(0)
  expect world.bodies[0].errand is :retreat(_)
  while world.roster.ants[0].duty == :called and world.tick < 300 { step_tirelessly(edit world) }
  expect world.roster.ants[0].duty == :foraging and foraging.is_home(world, 0, 7)
}

test "a colony keeps two ants in five foraging" {
  var world = duel(50, 0, [])
  for id in 0..50 { _ = call(edit world, id, 0) }
  expect called_in(world, :coral) == 30
}

test "a colony that has no honey can call nobody, and loses those that it has called" {
  var world = duel(50, 0, [])
  for id in 0..20 { expect call(edit world, id, 0) }
  while world.roster.feed(:coral) {}
  expect not call(edit world, 20, 0)

  for _ in 0..30 { pass_a_second(edit world) }
  expect called_in(world, :coral) < 8
}

test "a runner doesn't wait, and can't be challenged, until she's back in the ranks" {
  var world = after_waits_of(25)
  :run_for_help(post) = world.bodies[0].errand else panic("she isn't running")
  world.bodies[0].errand = :run_for_help(Post { ..post, is_ready: true })
  world.bodies[0].at = world.territory.nest(:coral)
  tally = world.roster.ants[0].tally
  for _ in 0..60 {
    step_tirelessly(edit world)
    expect world.bodies[0].tournament() == 0 and not contest.is_free(world, 0)
  }

  expect world.roster.ants[0].tally == tally
}
