import ../rules/roster { Ant, ticks_to_hatch }
import ../rules/tally { Tally }
import ../world { duel, run_for }
import ./food

// A forager carries in whatever is lacking, so the books still balance.
pub fn set_honey(edit world: World, colony: Colony, honey: Size) {
  while world.roster.stores.honey(colony) > honey { _ = world.roster.feed(colony) }
  lacking = honey - world.roster.stores.honey(colony)
  if lacking == 0 { return }

  id = world.roster.ants.find_where(
    ant => ant.colony == colony and ant.duty == :foraging and not ant.has_food
  ) else panic("nobody is free to carry it")
  pile = world.roster.drop_food(u16(lacking))
  for _ in 0..lacking {
    expect world.roster.gather(id, pile) and world.roster.deliver(id)
  }
}

// The new ants are bought and hatched at once, and the colony's honey ends as it was.
pub fn grow_to(edit world: World, colony: Colony, size: Size) {
  (honey, tick) = (world.roster.stores.honey(colony), world.tick)
  set_honey(edit world, colony, 2000)
  for _ in world.roster.ants_in(colony)..size { expect world.roster.lay(colony, tick) }
  world.tick += ticks_to_hatch
  hatch_eggs(edit world)
  world.tick = tick
  set_honey(edit world, colony, honey)
}

// Teal is alone on the sand, and was founded with 60 ants.
pub fn teal_of(size: Size, honey: Size, seed: Int = 1) -> World {
  var world = duel(0, 60, [], seed)
  grow_to(edit world, :teal, size)
  set_honey(edit world, :teal, honey)
  world
}

// Plays through Teal's next turn, at which it has just this much honey. Nobody finds any food.
pub fn play_turn(edit world: World, honey: Size) {
  loop {
    world.piles.clear()
    set_honey(edit world, :teal, honey)
    world.step()
    if world.tick % 60 == 0 { return }
  }
}

test "a colony lays nothing with 299 honey, and with 300 it pays ten for one egg" {
  var world = teal_of(60, 299)
  take_turns(edit world)
  expect world.roster.eggs.is_empty() and world.roster.stores.honey(:teal) == 299

  set_honey(edit world, :teal, 300)
  take_turns(edit world)
  expect world.roster.eggs_in(:teal) == 1 and world.roster.stores.honey(:teal) == 290
}

test "an egg hatches after twenty seconds and not before, though the honey has run out" {
  var world = teal_of(60, 0)
  play_turn(edit world, 299)
  expect world.roster.eggs.is_empty()
  play_turn(edit world, 300)
  expect 288 <= world.roster.stores.honey(:teal) <= 289

  for _ in 0..600 {
    expect world.roster.ants.size == 60 and world.roster.eggs.size == 1
    set_honey(edit world, :teal, 0)
    world.step()
  }

  expect world.roster.ants[60..] == [Ant { colony: :teal, tally: Tally() }]
  expect world.roster.eggs.is_empty() and world.bodies.size == 61
  expect world.bodies[60].at == world.territory.nest(:teal) and world.bodies[60].errand == :roam
}

test "a rich colony lays one egg every two seconds" {
  var world = teal_of(60, 2000)
  run_for(edit world, 7)
  expect world.roster.eggs.map(egg => egg.laid_at) == [60, 120, 180]
}

test "with 198 ants and an egg, a colony lays one more and no other" {
  var world = teal_of(198, 2000)
  expect world.roster.lay(:teal, 0)
  for _ in 0..20 {
    play_turn(edit world, 2000)
    expect world.roster.stores.eggs_bought(:teal) == 140
  }

  expect world.roster.ants.size == 200 and world.roster.eggs.is_empty()
}

// What Teal eats in an hour, if it's kept at 250 honey. That alone costs a drop a second.
pub fn eaten_in_an_hour(edit world: World) -> Int {
  var eaten = 0
  for _ in 0..3600 {
    set_honey(edit world, :teal, 250)
    food.pass_a_second(edit world)
    eaten += 250 - world.roster.stores.honey(:teal)
  }

  eaten
}

test "each ant beyond the founding size eats a drop every 40 seconds, on top of the usual meals" {
  (size, extra_a_minute) = each((60, 0.0), (63, 4.5), (100, 60.0), (200, 210.0))
  var world = teal_of(size, 250)
  expect (F64(eaten_in_an_hour(edit world)) / 60.0).is_near(60.0 + extra_a_minute, 2.0)
}

test "a colony that has had no honey owes nothing" {
  var world = teal_of(100, 0)
  for _ in 0..600 { food.pass_a_second(edit world) }
  set_honey(edit world, :teal, 20)
  food.pass_a_second(edit world)
  expect world.roster.stores.honey(:teal) >= 18
}
