// An ant and her nest: whether she's there, whether she can get there, and the way.
import ../ground/field
import ../rules/colony { Colony }
import ../world { World }
import ./body { Body }

// An ant who's this near her nest can deliver a drop, or raise the alarm.
pub const doorstep: F32 = 3

pub fn is_home(world: World, id: Int, within: F32) -> Bool {
  field.distance(world.bodies[id].at, world.territory.nest(world.roster.ants[id].colony)) < within
}

pub fn is_cut_off(world: World, id: Int) -> Bool {
  not world.territory.can_reach(world.roster.ants[id].colony, world.bodies[id].at)
}

pub fn head_home(edit world: World, id: Int, speed: F32) {
  way = world.territory.home(world.roster.ants[id].colony).direction_from(world.bodies[id].at)
  world.follow(id, way, speed)
}

// The colony's forager who has the shortest walk home, of those who `may_be_asked` and whose walk
// is less than `limit`.
pub fn nearest_forager(
  world: World,
  colony: Colony,
  limit: F32,
  may_be_asked: fn(Body) -> Bool,
) -> Int? {
  home = world.territory.home(colony)
  var nearest: Int? = none, least = limit
  for id, ant in world.roster.ants {
    if ant.colony != colony or ant.duty != :foraging { continue }
    length = home.length_from(world.bodies[id].at)
    if length < least and may_be_asked(world.bodies[id]) { (nearest, least) = (id, length) }
  }

  nearest
}
