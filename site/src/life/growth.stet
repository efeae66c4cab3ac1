// A colony grows while it has plenty of honey, and sends its extra ants to sleep when it runs
// short.
import math { tau }
import shading { direction }
import ../ground/chance { between }
import ../ground/route { longest_walk }
import ../rules/colony { Colony }
import ../rules/roster { Ant, Egg, Roster }
import ../rules/tally { Tally, ticks_per_second }
import ../world { World }
import ./body { Body, trot }
import ./conduct { is_orderly, is_turning_in, only_wakes_or_sends }
import ./foraging
import ./homing { head_home, is_cut_off, is_home, nearest_forager }

pub const ticks_per_turn = 2 * ticks_per_second

// A colony grows with at least this much honey, and falls back with less than this.
pub const plenty = 300
const scarcity = 50

// An ant goes below from this near the middle of her nest.
const entrance: F32 = 1.2

pub fn take_turns(edit world: World) {
  claim only_wakes_or_sends(old world, world)

  for colony in Colony.all { take_turn(edit world, colony) }
}

fn take_turn(edit world: World, colony: Colony) {
  claim only_wakes_or_sends(old world, world)

  // With 300 honey it wakes one sleeper for nothing, or else pays 10 for one egg if it has room.
  spec was = old world.roster
  spec is_rich = was.stores.honey(colony) >= 300
  spec has_sleeper = was.ants.any(ant => ant.colony == colony and ant.duty == :asleep)
  claim world.roster.awake_in(colony)
    == was.awake_in(colony) + if is_rich and has_sleeper { 1 } else { 0 }
  claim if is_rich and not has_sleeper and was.ants_in(colony) + was.eggs_in(colony) < 200 {
    world.roster.eggs == was.eggs + [Egg { colony, laid_at: world.tick }]
      and world.roster.stores.honey(colony) == was.stores.honey(colony) - 10
  } else {
    world.roster.eggs == was.eggs and identical(world.roster.stores, was.stores)
  }

  // It sends home only its own foragers, with less than 50 honey and more awake than its founders.
  claim every id, ant in was.ants {
    if is_turning_in(world, id) and not is_turning_in(old world, id) {
      ant.colony == colony
        and ant.duty == :foraging
        and was.stores.honey(colony) < 50
        and was.awake_in(colony) > was.founding_size(colony)
    }
  }

  honey = world.roster.stores.honey(colony)
  if honey >= plenty {
    if world.roster.wake(colony) is some(id) {
      world.bodies[id].errand = :roam
    } else {
      _ = world.roster.lay(colony, world.tick)
    }
  } else if honey < scarcity and world.roster.extra_in(colony) > 0 {
    send_one_home(edit world, colony)
  }
}

// It sends the forager who's nearest to home, of those who can get there and aren't going already.
fn send_one_home(edit world: World, colony: Colony) {
  id = nearest_forager(world, colony, longest_walk, body => body.errand is not :turn_in(_))
    else return
  source = if world.bodies[id].errand is :carry_home(pile) { pile } else { none }
  world.bodies[id].errand = :turn_in(source)
}

// She goes back to foraging if she's cut off, or if her colony needs her by the time she's home.
pub fn turn_in(edit world: World, id: Int, pile: Int?) {
  proved require 0 <= id < world.bodies.size and world.bodies[id].errand is :turn_in(_)
  claim is_orderly(old world, world)

  if is_cut_off(world, id) { return foraging.resume(edit world, id, pile) }
  if not is_home(world, id, entrance) { return head_home(edit world, id, trot) }

  foraging.unload(edit world, id, pile)
  if not world.roster.put_to_sleep(id) { return }
  world.bodies[id].errand = :sleep
  world.bodies[id].at = world.territory.nest(world.roster.ants[id].colony)
}

// The oldest eggs have hatched, each into a forager of its own colony, and none before its time.
spec fn are_hatched(before: Roster, after: Roster, now: Int) -> Bool {
  count = after.ants.size - before.ants.size
  0 <= count <= before.eggs.size
    and after.founding_sizes == before.founding_sizes
    and after.eggs == before.eggs[count..]
    and every id, was in before.ants { after.ants[id] == was }
    and every k, egg in before.eggs[..count] {
      now >= egg.laid_at + 20 * 30
        and after.ants[before.ants.size + k] == Ant { colony: egg.colony, tally: Tally() }
    }
}

pub fn hatch_eggs(edit world: World) {
  claim are_hatched(old world.roster, world.roster, world.tick)
  claim world.bodies.size - old world.bodies.size
    == world.roster.ants.size - old world.roster.ants.size
  claim every id, body in world.bodies {
    if id < old world.bodies.size {
      identical(body, (old world.bodies)[id])
    } else {
      body.errand is :roam
    }
  }

  while world.roster.hatch(world.tick) is some(colony) {
    heading = direction(between(edit world.rng, 0, tau))
    world.bodies.push(Body {
      ..Body(world.territory.nest(colony), heading),
      hatched_at: world.tick,
    })
  }
}
