import shading { vec2 }
import ../rules/tally { ticks_per_second }
import ../testing/scenes { duel, open_tournament }
import ../testing/walls { drag_wall }

// Ants tire by chance, at the last tick of each second. This skips those ticks.
fn step_tirelessly(edit world: World) {
  if (world.tick + 1) % ticks_per_second == 0 { world.tick += 1 }
  world.step()
}

// Ant 0 is Coral's only contestant, and has found an opponent after this wait three times over.
fn after_waits_of(ticks: Int) -> World {
  var world = duel(30, 2, [])
  id = open_tournament(edit world)
  for edit body in world.bodies[..30] { body.at = vec2(40, 45) }
  world.bodies[0].at = vec2(87, 50)
  expect call(edit world, 0, id) and call(edit world, 30, id)
  for _ in 0..3 {
    for _ in 0..ticks { world.roster.keep_waiting(0) }
    expect world.roster.pair(0, 30)
    world.roster.part(0)
  }

  world.step()
  world
}

test "an ant who has had long waits stays" {
  expect after_waits_of(150).bodies[0].errand is :contend(_)
}

test "an ant who has had short waits runs home, and three more come back with her" {
  var world = after_waits_of(25)
  expect world.bodies[0].errand is :run_for_help(_)
  while world.bodies[0].errand is :run_for_help(_) and world.tick < 300 {
    before = world.roster.called_in(:coral)
    step_tirelessly(edit world)
    if world.bodies[0].errand is :contend(_) { expect world.roster.called_in(:coral) == before + 3 }
  }

  expect world.bodies[0].tournament() == 0 and is_home(world, 0, 4)
}

test "a runner goes for help only once, though she's as worried as ever when she gets back" {
  var world = after_waits_of(25)
  world.bodies[0].at = world.territory.nest(:coral)
  step_tirelessly(edit world)
  world.bodies[0].at = vec2(87, 50)
  for _ in 0..20 {
    step_tirelessly(edit world)
    expect world.roster.ants[0].tally.verdict() == :fetch_help
    expect world.bodies[0].tournament() == 0
  }
}

test "an ant who hasn't had to wait retreats, and is released at the nest" {
  var world = after_waits_of(0)
  expect world.bodies[0].errand is :retreat(_)
  while world.roster.ants[0].duty == :called and world.tick < 300 { step_tirelessly(edit world) }
  expect world.roster.ants[0].duty == :foraging and is_home(world, 0, 7)
}

test "a colony keeps two ants in five foraging" {
  var world = duel(50, 0, [])
  for id in 0..50 { _ = call(edit world, id, 0) }
  expect world.roster.called_in(:coral) == 30
}

// Of 300, about 145 should be left, give or take 9, and they should eat about 515 drops, give or
// take 26.
test "in a minute, about half of a well-fed crowd tires, and it pays for its posturing in honey" {
  var left = 0, eaten = 0
  for seed in 1..=5 {
    var world = duel(100, 0, [], seed)
    for id in 0..60 { expect call(edit world, id, 0) }
    for _ in 0..60 { pass_a_second(edit world) }
    expect world.roster.stores.honey(:coral) > 0
    left += world.roster.called_in(:coral)
    eaten += world.roster.stores.eaten
  }

  expect 105 < left < 185 and 400 < eaten < 630
}

test "an ant who's walled off is released, whatever she was doing" {
  var world = after_waits_of(each(150, 25, 0))

  // One who stays is cut off from the tournament, and one who's leaving is cut off from her nest.
  world.bodies[0].at = vec2(if world.bodies[0].errand is :contend(_) { 60 } else { 80 }, 50)
  drag_wall(edit world, [vec2(70, 0), vec2(70, 100)])
  world.step()
  expect world.roster.ants[0].duty == :foraging and world.bodies[0].errand == :roam
}

test "an ant who's called with a drop keeps it, even at her nest, and delivers it once released" {
  var world = duel(2, 0, [])
  id = open_tournament(edit world)
  expect world.roster.gather(0, world.roster.drop_food(1)) and call(edit world, 0, id)
  world.bodies[0].at = world.territory.nest(:coral)
  world.step()
  expect world.roster.ants[0].has_food and world.roster.stores.honey(:coral) == 200

  release(edit world, 0)
  world.step()
  expect not world.roster.ants[0].has_food and world.roster.stores.honey(:coral) == 201
}

// About 2 should be left after a minute, where tiring alone would leave 29.
test "a colony that has no honey can call nobody, and loses those that it has called" {
  var world = duel(150, 0, [])
  for id in 0..60 { expect call(edit world, id, 0) }
  while world.roster.feed(:coral) {}
  expect not call(edit world, 60, 0)

  for _ in 0..60 { pass_a_second(edit world) }
  expect world.roster.called_in(:coral) < 12
}

test "a runner doesn't wait, and can't be challenged, until she's back in the ranks" {
  var world = after_waits_of(25)
  :run_for_help(post) = world.bodies[0].errand else panic("she isn't running")
  world.bodies[0].errand = :run_for_help(Post { ..post, is_ready: true })
  world.bodies[0].at = world.territory.nest(:coral)
  tally = world.roster.ants[0].tally
  for _ in 0..60 {
    step_tirelessly(edit world)
    expect world.bodies[0].tournament() == 0 and not contest.is_free(world, 0)
  }

  expect world.roster.ants[0].tally == tally
}
