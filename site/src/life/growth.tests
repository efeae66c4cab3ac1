import shading { vec2 }
import ../rules/roster { Ant, ticks_to_hatch }
import ../rules/tally { Tally }
import ../walls { drag_stones }
import ../watching { watch_for }
import ../world { duel, run_for }
import ./food
import ./muster
import ./tournament

// A forager carries in whatever is lacking, so the books still balance.
pub fn set_honey(edit world: World, colony: Colony, honey: Size) {
  while world.roster.stores.honey(colony) > honey { _ = world.roster.feed(colony) }
  lacking = honey - world.roster.stores.honey(colony)
  if lacking == 0 { return }

  id = world.roster.ants.find_where(
    ant => ant.colony == colony and ant.duty == :foraging and not ant.has_food
  ) else panic("nobody is free to carry it")
  pile = world.roster.drop_food(u16(lacking))
  for _ in 0..lacking {
    expect world.roster.gather(id, pile) and world.roster.deliver(id)
  }
}

// The new ants are bought, hatched and grown at once, and the colony's honey ends as it was.
pub fn grow_to(edit world: World, colony: Colony, size: Size) {
  (honey, tick) = (world.roster.stores.honey(colony), world.tick)
  set_honey(edit world, colony, 2000)
  for _ in world.roster.ants_in(colony)..size { expect world.roster.lay(colony, tick) }
  world.tick += ticks_to_hatch
  hatch_eggs(edit world)
  world.tick = tick
  for edit body in world.bodies { body.hatched_at = none }
  set_honey(edit world, colony, honey)
}

// Teal is alone on the sand, and was founded with 60 ants.
pub fn teal_of(size: Size, honey: Size, seed: Int = 1) -> World {
  var world = duel(0, 60, [], seed)
  grow_to(edit world, :teal, size)
  set_honey(edit world, :teal, honey)
  world
}

// The colony's last ants go below at once.
pub fn put_below(edit world: World, colony: Colony, count: Size) {
  ids = List
    .filled_by(world.bodies.size, id => id)
    .filter(id => world.roster.ants[id].colony == colony)
  for id in ids[ids.size - count..] {
    world.bodies[id].at = world.territory.nest(colony)
    world.bodies[id].errand = :turn_in(none)
    turn_in(edit world, id, none)
    expect world.roster.ants[id].duty == :asleep
  }
}

// Plays through Teal's next turn, at which it has just this much honey. Nobody finds any food.
pub fn play_turn(edit world: World, honey: Size) {
  loop {
    world.piles.clear()
    set_honey(edit world, :teal, honey)
    world.step()
    if world.tick % 60 == 0 { return }
  }
}

test "a colony lays nothing with 299 honey, and with 300 it pays ten for one egg" {
  var world = teal_of(60, 299)
  take_turns(edit world)
  expect world.roster.eggs.is_empty() and world.roster.stores.honey(:teal) == 299

  set_honey(edit world, :teal, 300)
  take_turns(edit world)
  expect world.roster.eggs_in(:teal) == 1 and world.roster.stores.honey(:teal) == 290
}

test "an egg hatches after twenty seconds and not before, though the honey has run out" {
  var world = teal_of(60, 0)
  play_turn(edit world, 299)
  expect world.roster.eggs.is_empty()
  play_turn(edit world, 300)
  expect 288 <= world.roster.stores.honey(:teal) <= 289

  for _ in 0..600 {
    expect world.roster.ants.size == 60 and world.roster.eggs.size == 1
    set_honey(edit world, :teal, 0)
    world.step()
  }

  expect world.roster.ants[60..] == [Ant { colony: :teal, tally: Tally() }]
  expect world.roster.eggs.is_empty() and world.bodies.size == 61
  expect world.bodies[60].at == world.territory.nest(:teal) and world.bodies[60].errand == :roam
}

test "a rich colony lays one egg every two seconds" {
  var world = teal_of(60, 2000)
  run_for(edit world, 7)
  expect world.roster.eggs.map(egg => egg.laid_at) == [60, 120, 180]
}

test "with 198 ants and an egg, a colony lays one more and no other" {
  var world = teal_of(198, 2000)
  expect world.roster.lay(:teal, 0)
  for _ in 0..20 {
    play_turn(edit world, 2000)
    expect world.roster.stores.eggs_bought(:teal) == 140
  }

  expect world.roster.ants.size == 200 and world.roster.eggs.is_empty()
}

// What Teal eats in an hour, if it's kept at 250 honey. That alone costs a drop a second.
pub fn eaten_in_an_hour(edit world: World) -> Int {
  var eaten = 0
  for _ in 0..3600 {
    set_honey(edit world, :teal, 250)
    food.pass_a_second(edit world)
    eaten += 250 - world.roster.stores.honey(:teal)
  }

  eaten
}

test "each awake ant beyond the founding size eats a drop every 40 seconds, on top of the rest" {
  (awake, asleep, extra_a_minute) =
    each((60, 0, 0.0), (63, 0, 4.5), (100, 0, 60.0), (200, 0, 210.0), (60, 40, 0.0))
  var world = teal_of(awake + asleep, 250)
  put_below(edit world, :teal, asleep)
  expect (F64(eaten_in_an_hour(edit world)) / 60.0).is_near(60.0 + extra_a_minute, 2.0)
}

test "a colony that has had no honey owes nothing" {
  var world = teal_of(100, 0)
  for _ in 0..600 { food.pass_a_second(edit world) }
  set_honey(edit world, :teal, 20)
  food.pass_a_second(edit world)
  expect world.roster.stores.honey(:teal) >= 18
}

test "a rich colony wakes its sleepers one at a turn, for nothing, before it lays any egg" {
  (awake, eggs_at_sixth_turn) = each((195, 0), (100, 1))
  var world = teal_of(awake + 5, 2000)
  put_below(edit world, :teal, 5)
  for turn in 1..=5 {
    take_turns(edit world)
    expect world.roster.awake_in(:teal) == awake + turn and world.roster.eggs.is_empty()
    expect world.roster.stores.honey(:teal) == 2000
  }

  expect world.bodies[awake..].all(
    body => body.errand == :roam and body.at == world.territory.nest(:teal)
  )
  expect world.roster.ants[awake..].all(ant => ant.duty == :foraging and not ant.has_food)
  take_turns(edit world)
  expect world.roster.eggs.size == eggs_at_sixth_turn
}

fn turning_in(world: World) -> List<Int> {
  List.filled_by(world.bodies.size, id => id).filter(id => world.bodies[id].errand is :turn_in(_))
}

test "a turn sends one home with less than 50 honey, and wakes one with 300, and else does neither" {
  (honey, sent, woken) = each((0, 1, 0), (49, 1, 0), (50, 0, 0), (299, 0, 0), (300, 0, 1))
  var world = teal_of(71, honey)
  put_below(edit world, :teal, 1)
  take_turns(edit world)
  expect turning_in(world).size == sent and world.roster.awake_in(:teal) == 70 + woken
}

test "a colony that has only its founding size awake sends nobody home" {
  var world = teal_of(70, 20)
  put_below(edit world, :teal, 10)
  take_turns(edit world)
  expect turning_in(world).is_empty()
}

test "with no food, 70 come down to exactly 60 awake, however many were on their way at once" {
  var world = teal_of(70, 20)
  for _ in 0..each(0, 11, 70) { take_turns(edit world) }
  for _ in 0..60 * ticks_per_second {
    world.piles.clear()
    world.step()
  }

  expect world.roster.awake_in(:teal) == 60 and world.roster.ants_in(:teal) == 70
  expect turning_in(world).is_empty()
}

// Those who are called are left standing, and everyone else is at the nest.
test "of 70 awake, nobody goes below while 42 are called, and just one while 41 are" {
  (called, asleep) = each((42, 0), (41, 1))
  var world = teal_of(70, 20)
  for id in 0..called { expect muster.call(edit world, id, 0) }
  for edit body in world.bodies[called..] { body.at = world.territory.nest(:teal) }
  for _ in 0..5 {
    take_turns(edit world)
    [id] = turning_in(world) else panic("one is sent at each turn")
    turn_in(edit world, id, none)
  }

  expect world.roster.awake_in(:teal) == 70 - asleep and turning_in(world).is_empty()
}

test "three in five of the awake may be called, and sleepers don't count" {
  (asleep, most_called) = each((0, 60), (40, 36))
  var world = teal_of(100, 200)
  put_below(edit world, :teal, asleep)
  for id in reverse 0..100 { _ = muster.call(edit world, id, 0) }
  expect world.roster.called_in(:teal) == most_called
  expect world.roster.awake_in(:teal) == 100 - asleep
}

// Teal has 61 awake and 20 honey. Ant 0 has a drop, and has just been sent home from 15 units away.
// Everyone else is much farther off, on the other side of the nest.
fn with_one_sent_home() -> World {
  var world = teal_of(61, 20)
  for id, edit body in world.bodies { body.at = vec2(175, 20 + F32(id)) }
  expect food.drop(edit world, vec2(100, 50), 2)
  pile = world.piles.keys()[0]
  expect world.roster.gather(0, pile)
  (world.bodies[0].at, world.bodies[0].errand) = (vec2(120, 50), :carry_home(pile))
  take_turns(edit world)
  expect turning_in(world) == [0]
  world
}

test "an ant who's sent home with a drop adds it to the honey, and then goes below" {
  var world = with_one_sent_home()
  while world.roster.ants[0].duty == :foraging and world.tick < 300 { watch_for(edit world, 1) }
  expect world.roster.ants[0].duty == :asleep and world.roster.stores.carried == 0
  expect world.piles.values()[0].known_to[Int(Colony.teal)]
}

test "an ant who's called on her way home goes to the border, and stays up" {
  var world = with_one_sent_home()
  id = tournament.open(edit world, :coral, :teal, vec2(90, 50)) else panic("that's their border")
  expect muster.call(edit world, 0, id)
  watch_for(edit world, 4 * ticks_per_second)
  expect world.bodies[0].tournament() == id and world.bodies[0].at.x < 105

  muster.release(edit world, 0)
  expect world.bodies[0].errand is :carry_home(_)
}

// She's nearer to the nest than anyone else, but for the wall.
test "an ant who's walled off on her way home stays up, and another goes in her place" {
  var world = with_one_sent_home()
  drag_stones(edit world, vec2(123, 0), vec2(123, 100))
  watch_for(edit world, 20 * ticks_per_second)
  expect world.roster.ants[0].duty == :foraging and world.roster.ants[0].has_food
  expect world.bodies[0].errand is :carry_home(_) and world.roster.awake_in(:teal) == 60
}

test "nobody is sent home while every forager is cut off" {
  var world = teal_of(61, 20)
  for edit body in world.bodies { body.at = vec2(100, 50) }
  drag_stones(edit world, vec2(115, 0), vec2(115, 100))
  take_turns(edit world)
  expect turning_in(world).is_empty()
}
