// Worlds for a test to start from, and ways to find their ants.
import random
import shading { Vec2, vec2 }
import ../ground/layout { Layout }
import ../ground/stones { Stone }
import ../life/body { Post }
import ../life/contest
import ../life/growth
import ../life/tournament
import ../page/stage { first_seed }
import ../portrait { ant_near }
import ../rules/colony { Colony }
import ../rules/roster { ticks_to_hatch }
import ../world { World }

// The desert that the page opens with, before its first tick.
pub fn first_desert() -> World { World.under_way(first_seed) }

pub fn ant_ids(world: World) -> List<Int> { List.filled_by(world.bodies.size, id => id) }

// The ant who's known to stand at a place.
pub fn ant_at(world: World, place: Vec2) -> Int {
  ant_near(world, place, 0.1) else panic("she has moved")
}

// Coral is on the left and Teal is on the right. The other two nests are empty, and each is shut in
// a corner by a stone.
pub fn duel(corals: Size, teals: Size, stones: [Stone], seed: Int = 1) -> World {
  nests = [vec2(45, 50), vec2(1, 1), vec2(179, 99), vec2(135, 50)]
  plugs = [Stone { at: vec2(7, 7), radius: 7.4 }, Stone { at: vec2(173, 93), radius: 7.4 }]
  var world = World.empty(Layout { nests, stones: stones + plugs }, random.new(seed))
  world.populate(List.filled(corals, Colony.coral) + List.filled(teals, Colony.teal))
  world
}

// Opens a duel's tournament, halfway between the two nests, and returns its id.
pub fn open_tournament(edit world: World) -> Int {
  tournament.open(edit world, :coral, :teal, vec2(90, 50)) else panic("that's their border")
}

// A duel in which every ant has been called to the tournament.
pub fn showdown(corals: Size, teals: Size, stones: [Stone], seed: Int) -> World {
  var world = duel(corals, teals, stones, seed)
  id = open_tournament(edit world)
  for ant in 0..world.bodies.size {
    _ = world.roster.call(ant)
    world.bodies[ant].errand = :contend(Post { tournament: id, spot: contest.any_spot(edit world) })
  }

  world
}

// Teal is alone on the sand, and was founded with 60 ants.
pub fn teal_of(size: Size, honey: Size, seed: Int = 1) -> World {
  var world = duel(0, 60, [], seed)
  grow_to(edit world, :teal, size)
  set_honey(edit world, :teal, honey)
  world
}

// A forager carries in whatever is lacking, so the books still balance.
pub fn set_honey(edit world: World, colony: Colony, honey: Size) {
  while world.roster.stores.honey(colony) > honey { _ = world.roster.feed(colony) }
  lacking = honey - world.roster.stores.honey(colony)
  if lacking == 0 { return }

  id = world.roster.ants.find_where(
    ant => ant.colony == colony and ant.duty == :foraging and not ant.has_food
  ) else panic("nobody is free to carry it")
  pile = world.roster.drop_food(u16(lacking))
  for _ in 0..lacking {
    expect world.roster.gather(id, pile) and world.roster.deliver(id)
  }
}

// The new ants are bought, hatched and grown at once, and the colony's honey ends as it was.
pub fn grow_to(edit world: World, colony: Colony, size: Size) {
  (honey, tick) = (world.roster.stores.honey(colony), world.tick)
  set_honey(edit world, colony, 2000)
  for _ in world.roster.ants_in(colony)..size { expect world.roster.lay(colony, tick) }
  world.tick += ticks_to_hatch
  growth.hatch_eggs(edit world)
  world.tick = tick
  for edit body in world.bodies { body.hatched_at = none }
  set_honey(edit world, colony, honey)
}

// The colony's last ants go below at once.
pub fn put_below(edit world: World, colony: Colony, count: Size) {
  ids = ant_ids(world).filter(id => world.roster.ants[id].colony == colony)
  for id in ids[ids.size - count..] { put_one_below(edit world, id) }
}

pub fn put_one_below(edit world: World, id: Int) {
  world.bodies[id].at = world.territory.nest(world.roster.ants[id].colony)
  world.bodies[id].errand = :turn_in(none)
  growth.turn_in(edit world, id, none)
  expect world.roster.ants[id].duty == :asleep
}
