import shading { vec2 }
import ../testing/play { play_turn, run_for }
import ../testing/referee { run_refereed }
import ../testing/scenes { ant_ids, open_tournament, put_below, put_one_below, set_honey, teal_of }
import ../testing/walls { drag_wall }
import ./food
import ./muster

test "a colony lays nothing with 299 honey, and with 300 it pays ten for one egg" {
  var world = teal_of(60, 299)
  take_turns(edit world)
  expect world.roster.eggs.is_empty() and world.roster.stores.honey(:teal) == 299

  set_honey(edit world, :teal, 300)
  take_turns(edit world)
  expect world.roster.eggs_in(:teal) == 1 and world.roster.stores.honey(:teal) == 290
}

test "an egg hatches after twenty seconds and not before, though the honey has run out" {
  var world = teal_of(60, 0)
  play_turn(edit world, 299)
  expect world.roster.eggs.is_empty()
  play_turn(edit world, 300)
  expect 288 <= world.roster.stores.honey(:teal) <= 289

  for _ in 0..600 {
    expect world.roster.ants.size == 60 and world.roster.eggs.size == 1
    set_honey(edit world, :teal, 0)
    world.step()
  }

  expect world.roster.ants[60..] == [Ant { colony: :teal, tally: Tally() }]
  expect world.roster.eggs.is_empty() and world.bodies.size == 61
  expect world.bodies[60].at == world.territory.nest(:teal) and world.bodies[60].errand == :roam
}

test "a rich colony lays one egg every two seconds" {
  var world = teal_of(60, 2000)
  run_for(edit world, 7)
  expect world.roster.eggs.map(egg => egg.laid_at) == [60, 120, 180]
}

test "with 198 ants and an egg, a colony lays one more and no other" {
  var world = teal_of(198, 2000)
  expect world.roster.lay(:teal, 0)
  for _ in 0..20 {
    play_turn(edit world, 2000)
    expect world.roster.stores.eggs_bought(:teal) == 140
  }

  expect world.roster.ants.size == 200 and world.roster.eggs.is_empty()
}

// What Teal eats in an hour, if it's kept at 250 honey. That alone costs a drop a second.
fn eaten_in_an_hour(edit world: World) -> Int {
  var eaten = 0
  for _ in 0..3600 {
    set_honey(edit world, :teal, 250)
    food.pass_a_second(edit world)
    eaten += 250 - world.roster.stores.honey(:teal)
  }

  eaten
}

test "each awake ant beyond the founding size eats a drop every 40 seconds, on top of the rest" {
  (awake, asleep, extra_a_minute) =
    each((60, 0, 0.0), (63, 0, 4.5), (100, 0, 60.0), (200, 0, 210.0), (60, 40, 0.0))
  var world = teal_of(awake + asleep, 250)
  put_below(edit world, :teal, asleep)
  expect (F64(eaten_in_an_hour(edit world)) / 60.0).is_near(60.0 + extra_a_minute, 2.0)
}

test "a colony that has had no honey owes nothing" {
  var world = teal_of(100, 0)
  for _ in 0..600 { food.pass_a_second(edit world) }
  set_honey(edit world, :teal, 20)
  food.pass_a_second(edit world)
  expect world.roster.stores.honey(:teal) >= 18
}

test "a rich colony wakes its sleepers one at a turn, for nothing, before it lays any egg" {
  (awake, eggs_at_sixth_turn) = each((195, 0), (100, 1))
  var world = teal_of(awake + 5, 2000)
  put_below(edit world, :teal, 5)
  for turn in 1..=5 {
    take_turns(edit world)
    expect world.roster.awake_in(:teal) == awake + turn and world.roster.eggs.is_empty()
    expect world.roster.stores.honey(:teal) == 2000
  }

  expect world.bodies[awake..].all(
    body => body.errand == :roam and body.at == world.territory.nest(:teal)
  )
  expect world.roster.ants[awake..].all(ant => ant.duty == :foraging and not ant.has_food)
  take_turns(edit world)
  expect world.roster.eggs.size == eggs_at_sixth_turn
}

test "sleepers are woken in the order that they hatched, whoever has slept longest" {
  var world = teal_of(63, 2000)
  for id in [62, 60, 61] { put_one_below(edit world, id) }
  for woken in 60..=62 {
    take_turns(edit world)
    expect [60, 61, 62].all(id => world.bodies[id].is_below() == (id > woken))
  }
}

fn turning_in(world: World) -> List<Int> {
  ant_ids(world).filter(id => world.bodies[id].errand is :turn_in(_))
}

test "a turn sends one home with less than 50 honey, and wakes one with 300, and else does neither" {
  (honey, sent, woken) = each((0, 1, 0), (49, 1, 0), (50, 0, 0), (299, 0, 0), (300, 0, 1))
  var world = teal_of(71, honey)
  put_below(edit world, :teal, 1)
  take_turns(edit world)
  expect turning_in(world).size == sent and world.roster.awake_in(:teal) == 70 + woken
}

test "a colony that has only its founding size awake sends nobody home" {
  var world = teal_of(70, 20)
  put_below(edit world, :teal, 10)
  take_turns(edit world)
  expect turning_in(world).is_empty()
}

test "with no food, 70 come down to exactly 60 awake, however many were on their way at once" {
  var world = teal_of(70, 20)
  for _ in 0..each(0, 11, 70) { take_turns(edit world) }
  for _ in 0..60 * ticks_per_second {
    world.piles.clear()
    world.step()
  }

  expect world.roster.awake_in(:teal) == 60 and world.roster.ants_in(:teal) == 70
  expect turning_in(world).is_empty()
}

// Those who are called are left standing, and everyone else is at the nest.
test "of 70 awake, nobody goes below while 42 are called, and just one while 41 are" {
  (called, asleep) = each((42, 0), (41, 1))
  var world = teal_of(70, 20)
  for id in 0..called { expect muster.call(edit world, id, 0) }
  for edit body in world.bodies[called..] { body.at = world.territory.nest(:teal) }
  for _ in 0..5 {
    take_turns(edit world)
    [id] = turning_in(world) else panic("one is sent at each turn")
    turn_in(edit world, id, none)
  }

  expect world.roster.awake_in(:teal) == 70 - asleep and turning_in(world).is_empty()
}

test "three in five of the awake may be called, and sleepers don't count" {
  (asleep, most_called) = each((0, 60), (40, 36))
  var world = teal_of(100, 200)
  put_below(edit world, :teal, asleep)
  for id in reverse 0..100 { _ = muster.call(edit world, id, 0) }
  expect world.roster.called_in(:teal) == most_called
  expect world.roster.awake_in(:teal) == 100 - asleep
}

// Teal has 61 awake and 20 honey. Ant 0 has a drop, and has just been sent home from 15 units away.
// Everyone else is much farther off, on the other side of the nest.
fn with_one_sent_home() -> World {
  var world = teal_of(61, 20)
  for id, edit body in world.bodies { body.at = vec2(175, 20 + F32(id)) }
  expect food.drop(edit world, vec2(100, 50), 2)
  pile = world.piles.keys()[0]
  expect world.roster.gather(0, pile)
  (world.bodies[0].at, world.bodies[0].errand) = (vec2(120, 50), :carry_home(pile))
  take_turns(edit world)
  expect turning_in(world) == [0]
  world
}

test "an ant who's sent home with a drop adds it to the honey, and then goes below" {
  var world = with_one_sent_home()
  while world.roster.ants[0].duty == :foraging and world.tick < 300 { run_refereed(edit world, 1) }
  expect world.roster.ants[0].duty == :asleep and world.roster.stores.carried == 0
  expect world.piles.values()[0].known_to[Int(Colony.teal)]
}

test "an ant who's called on her way home goes to the border, and stays up" {
  var world = with_one_sent_home()
  id = open_tournament(edit world)
  expect muster.call(edit world, 0, id)
  run_refereed(edit world, 4 * ticks_per_second)
  expect world.bodies[0].tournament() == id and world.bodies[0].at.x < 105

  muster.release(edit world, 0)
  expect world.bodies[0].errand is :carry_home(_)
}

// She's nearer to the nest than anyone else, but for the wall.
test "an ant who's walled off on her way home stays up, and another goes in her place" {
  var world = with_one_sent_home()
  drag_wall(edit world, [vec2(123, 0), vec2(123, 100)])
  run_refereed(edit world, 20 * ticks_per_second)
  expect world.roster.ants[0].duty == :foraging and world.roster.ants[0].has_food
  expect world.bodies[0].errand is :carry_home(_) and world.roster.awake_in(:teal) == 60
}

test "nobody is sent home while every forager is cut off" {
  var world = teal_of(61, 20)
  for edit body in world.bodies { body.at = vec2(100, 50) }
  drag_wall(edit world, [vec2(115, 0), vec2(115, 100)])
  take_turns(edit world)
  expect turning_in(world).is_empty()
}
