// A colony grows while it has plenty of honey, and sends its extra ants to sleep when it runs
// short.
import math { tau }
import shading { direction }
import ../ground/chance { between }
import ../rules/colony { Colony }
import ../rules/tally { ticks_per_second }
import ../world { World }
import ./body { Body, trot }
import ./conduct { is_orderly }
import ./foraging { is_cut_off }

pub const ticks_per_turn = 2 * ticks_per_second

// A colony grows with at least this much honey, and falls back with less than this.
pub const plenty = 300
const scarcity = 50

// An ant goes below from this near the middle of her nest.
const entrance: F32 = 1.2

pub fn take_turns(edit world: World) {
  for colony in Colony.all { take_turn(edit world, colony) }
}

fn take_turn(edit world: World, colony: Colony) {
  honey = world.roster.stores.honey(colony)
  if honey >= plenty {
    if world.roster.wake(colony) is some(id) {
      world.bodies[id].errand = :roam
    } else {
      _ = world.roster.lay(colony, world.tick)
    }
  } else if honey < scarcity and world.roster.extra_in(colony) > 0 {
    send_one_home(edit world, colony)
  }
}

fn send_one_home(edit world: World, colony: Colony) {
  id = next_to_turn_in(world, colony) else return
  source = if world.bodies[id].errand is :carry_home(pile) { pile } else { none }
  world.bodies[id].errand = :turn_in(source)
}

// The forager who's nearest to home, of those who can get there and aren't going already.
fn next_to_turn_in(world: World, colony: Colony) -> Int? {
  home = world.territory.home(colony)
  var nearest: Int? = none, least = F32.max_value()
  for id, ant in world.roster.ants {
    if ant.colony != colony or ant.duty != :foraging { continue }
    if world.bodies[id].errand is :turn_in(_) or is_cut_off(world, id) { continue }
    length = home.length_from(world.bodies[id].at)
    if length < least { (nearest, least) = (id, length) }
  }

  nearest
}

// She goes back to foraging if she's cut off, or if her colony needs her by the time she's home.
pub fn turn_in(edit world: World, id: Int, pile: Int?) {
  proved require 0 <= id < world.bodies.size and world.bodies[id].errand is :turn_in(_)
  claim is_orderly(old world, world)

  if is_cut_off(world, id) {
    world.bodies[id].errand = if world.roster.ants[id].has_food { :carry_home(pile) } else { :roam }
    return
  }

  if not foraging.is_home(world, id, entrance) { return foraging.head_home(edit world, id, trot) }

  foraging.unload(edit world, id, pile)
  if not world.roster.put_to_sleep(id) { return }
  world.bodies[id].errand = :sleep
  world.bodies[id].at = world.territory.nest(world.roster.ants[id].colony)
}

pub fn hatch_eggs(edit world: World) {
  while world.roster.hatch(world.tick) is some(colony) {
    heading = direction(between(edit world.rng, 0, tau))
    world.bodies.push(Body { ..Body(world.territory.nest(colony), heading), hatched_at: world.tick })
  }
}
