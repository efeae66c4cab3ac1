// A colony grows while it has plenty of honey.
import math { tau }
import shading { direction }
import ../ground/chance { between }
import ../rules/colony { Colony }
import ../rules/tally { ticks_per_second }
import ../world { World }
import ./body { Body }

pub const ticks_per_turn = 2 * ticks_per_second

// A colony grows with at least this much honey.
pub const plenty = 300

pub fn take_turns(edit world: World) {
  for colony in Colony.all { take_turn(edit world, colony) }
}

fn take_turn(edit world: World, colony: Colony) {
  if world.roster.stores.honey(colony) >= plenty { _ = world.roster.lay(colony, world.tick) }
}

pub fn hatch_eggs(edit world: World) {
  while world.roster.hatch(world.tick) is some(colony) {
    heading = direction(between(edit world.rng, 0, tau))
    world.bodies.push(Body(world.territory.nest(colony), heading))
  }
}
