// What an ant does until she's called: roam her colony's sand, find nectar and carry it home.
import shading { Vec2, direction }
import ../ground/chance { between }
import ../ground/field
import ../rules/colony { Colony }
import ../world { World }
import ./body { march, stroll, trot }
import ./conduct { is_orderly }
import ./corners
import ./food { Pile }
import ./homing { doorstep, head_home, is_cut_off, is_home }

// She smells a pile from this far away.
const scent: F32 = 10

// She strays a little over a border when roaming, and further for food.
const stray: F32 = 3
const poach: F32 = 11

// The chance in each tick that an ant at a pile has finished sipping up a drop.
const sip_chance = 0.02

// The chance, each time a roaming ant looks around, that she sets off to scout.
const curiosity = 0.006

pub fn roam(edit world: World, id: Int) {
  proved require 0 <= id < world.bodies.size and world.bodies[id].errand is :roam
  claim is_orderly(old world, world)

  corners.note_progress(edit world, id)
  if corners.way_out(world, id) is some(way) {
    world.follow(id, way, stroll)
  } else {
    wander(edit world, id)
  }

  if not world.is_turn_of(id) { return }
  if pile_to_fetch(edit world, id) is some(pile) {
    world.bodies[id].errand = :fetch(pile)
  } else if world.rng.chance(curiosity) and world.rng.choice(Colony.all) is some(rival) {
    world.bodies[id].errand = :scout(rival)
  }
}

fn wander(edit world: World, id: Int) {
  (colony, body) = (world.roster.ants[id].colony, world.bodies[id])
  var way = body.heading.rotate(direction(between(edit world.rng, -0.17, 0.17)))
  ahead = body.at + body.heading * 2
  var is_blocked = world.stones.is_cell_closed(field.cell_at(ahead))
  if is_cut_off(world, id) {
    // With no way home, any sand will do. She takes the field's edge for one more stone, since
    // veering one way from each could hold her in the corner between them.
    is_blocked = is_blocked or field.keep_inside(ahead, 2) != ahead
  } else {
    // She keeps to her own sand, and veers off from the edge of the field.
    if world.territory.trespass(colony, body.at) > stray {
      way += world.territory.home(colony).direction_from(body.at) * 0.2
    }

    way += (field.keep_inside(body.at, 7) - body.at) * 0.03
  }

  if is_blocked {
    way += body.heading.perpendicular() * (if id % 2 == 0 { 0.3 } else { -0.3 })
  }

  world.bodies[id].walk(way, stroll, world.stones)
}

// A scout takes the shortest way toward a rival's nest, until she's over her own border. Shortest
// ways all pass through the gaps in walls, so that's where scouts tend to meet.
pub fn scout(edit world: World, id: Int, rival: Colony) {
  proved require 0 <= id < world.bodies.size and world.bodies[id].errand is :scout(_)
  claim is_orderly(old world, world)

  corners.note_progress(edit world, id)
  if corners.is_stuck(world, id) { return give_up(edit world, id) }

  (colony, at) = (world.roster.ants[id].colony, world.bodies[id].at)
  if rival == colony
      or not world.territory.can_reach(rival, at)
      or world.territory.trespass(colony, at) > 1 {
    return give_up(edit world, id)
  }

  world.follow(id, world.territory.home(rival).direction_from(at), stroll)
}

// A pile that she can smell, or now and then one that her colony has laid a trail to.
fn pile_to_fetch(edit world: World, id: Int) -> Int? {
  (colony, at) = (world.roster.ants[id].colony, world.bodies[id].at)
  finds_trail = world.rng.chance(if is_home(world, id, 3 * doorstep) { 0.08 } else { 0.004 })
  var nearest: Int? = none, least = F32.max_value()
  for pile_id, pile in world.piles {
    length = pile.route.length_from(at)
    is_noticed = length < scent or (finds_trail and pile.known_to[Int(colony)])
    if is_noticed and length < least and is_worth_fetching(world, colony, pile, at) {
      (nearest, least) = (pile_id, length)
    }
  }

  nearest
}

pub fn is_worth_fetching(world: World, colony: Colony, pile: Pile, from: Vec2) -> Bool {
  pile.route.is_open_from(from, world.stones) and world.territory.trespass(colony, pile.at) < poach
}

pub fn fetch(edit world: World, id: Int, pile_id: Int) {
  proved require 0 <= id < world.bodies.size and world.bodies[id].errand is :fetch(_)
  claim is_orderly(old world, world)

  (colony, at) = (world.roster.ants[id].colony, world.bodies[id].at)
  pile = world.piles.get(pile_id) else return give_up(edit world, id)
  if not is_worth_fetching(world, colony, pile, at) { return give_up(edit world, id) }

  if field.distance(at, pile.at) > 2.8 {
    world.follow(id, pile.route.direction_from(at), march)
  } else if world.rng.chance(sip_chance) {
    world.bodies[id].errand = if world.roster.gather(id, pile_id) {
      :carry_home(pile_id)
    } else {
      :roam
    }
  }
}

fn give_up(edit world: World, id: Int) { world.bodies[id].errand = :roam }

// She goes back to foraging from something else, and first takes home any drop that she has.
pub fn resume(edit world: World, id: Int, pile_id: Int?) {
  world.bodies[id].errand = if world.roster.ants[id].has_food {
    :carry_home(pile_id)
  } else {
    :roam
  }
}

pub fn carry_home(edit world: World, id: Int, pile_id: Int?) {
  proved require 0 <= id < world.bodies.size and world.bodies[id].errand is :carry_home(_)
  claim is_orderly(old world, world)

  if is_cut_off(world, id) { return wander(edit world, id) }
  if not is_home(world, id, doorstep) { return head_home(edit world, id, trot) }
  unload(edit world, id, pile_id)
}

// She delivers any drop, and goes back to its pile for more.
pub fn unload(edit world: World, id: Int, pile_id: Int?) {
  _ = world.roster.deliver(id)
  world.bodies[id].errand = :roam
  if pile_id is some(source) and edit world.piles.get(source) is some(pile) {
    pile.known_to[Int(world.roster.ants[id].colony)] = true
    world.bodies[id].errand = :fetch(source)
  }
}
