// A handful that the viewer drops turns the heads of the foragers around it, once, as it lands.
import shading { Vec2 }
import ../ground/field
import ../ground/walks { walk_within }
import ../world { World }
import ./body { Body }
import ./conduct { is_orderly }
import ./food { Pile }
import ./foraging { is_worth_fetching }

// An ant is drawn from a walk of up to this far.
const reach: F32 = 15

// A handful is dropped between two ticks, and lands in the second.
fn is_landing(pile: Pile, tick: Size) -> Bool { not pile.is_wild and pile.dropped_at == tick - 1 }

// The viewer dropped it just before this tick, and it's within 15 units of her, on foot and so in
// a straight line too.
spec fn lands_near(world: World, handful: Int, at: Vec2) -> Bool {
  world.piles.get(handful) is some(pile)
    and not pile.is_wild
    and pile.dropped_at + 1 == world.tick
    and walk_within(15, at, pile.at, world.stones) is not none
    and field.distance(at, pile.at) <= 15
}

pub fn turn_heads(edit world: World) {
  claim is_orderly(old world, world)

  // It turns only foragers with empty jaws, toward a handful that lands near them.
  claim every id, was in old world.bodies {
    now = world.bodies[id]
    identical(now, was)
      or (world.roster.ants[id].duty == :foraging
        and not world.roster.ants[id].has_food
        and identical(now, Body { ..was, errand: now.errand })
        and now.errand is :fetch(handful)
        and lands_near(world, handful, was.at))
  }

  // Unless the viewer has just dropped food, nothing changes, and no random number is drawn.
  claim if every _, pile in old world.piles {
    pile.is_wild or pile.dropped_at + 1 != old world.tick
  } {
    identical(world, old world)
  }

  if not world.piles.any((_, pile) => is_landing(pile, world.tick)) { return }

  // Stones may have moved since it was dropped, and it can't wait its turn for a new route.
  for _, edit pile in world.piles {
    if is_landing(pile, world.tick) and pile.is_route_stale { pile.reroute(world.stones) }
  }

  for id in 0..world.bodies.size {
    if handful_for(world, id) is some(handful) { world.bodies[id].errand = :fetch(handful) }
  }
}

// The nearest handful that draws her, unless she's going for a pile that's no farther.
fn handful_for(world: World, id: Int) -> Int? {
  claim if result is some(handful) {
    world.roster.ants[id].duty == :foraging
      and not world.roster.ants[id].has_food
      and lands_near(world, handful, world.bodies[id].at)
  }

  (ant, body) = (world.roster.ants[id], world.bodies[id])
  if ant.duty != :foraging or ant.has_food { return none }

  var nearest: Int? = none, least = reach
  for pile_id, pile in world.piles {
    if not is_landing(pile, world.tick) { continue }
    length = walk_to(world, id, pile, reach) else continue
    if nearest is none or length < least { (nearest, least) = (pile_id, length) }
  }

  // A pile that has run out stays on the list for up to a second.
  keeps_to_her_own = nearest is not none
    and body.errand is :fetch(own)
    and world.roster.stores.left_in(own) > 0
    and world.piles.get(own) is some(pile)
    and walk_to(world, id, pile, least) is not none
  if keeps_to_her_own { none } else { nearest }
}

// Her walk to a pile, unless it's longer than `limit` or she'd leave the pile alone.
fn walk_to(world: World, id: Int, pile: Pile, limit: F32) -> F32? {
  (colony, at) = (world.roster.ants[id].colony, world.bodies[id].at)
  if not is_worth_fetching(world, colony, pile, at) { return none }
  walk_within(limit, at, pile.at, world.stones)
}
