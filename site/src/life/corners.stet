// Getting out of corners. An ant who's roaming or scouting looks only a step ahead, so a corner or
// a crowd can hold her. Once she's stuck she takes the way home, and gives way to nobody.
import shading { Vec2 }
import ../ground/field
import ../rules/tally { ticks_per_second }
import ../world { World }
import ./homing { doorstep, is_cut_off, is_home }

// She's stuck if it takes her this many ticks to get this far from one place.
const patience = 10 * ticks_per_second
const breakaway: F32 = 7

// A place that she has stayed near, and for how many ticks of roaming or scouting.
pub type Haunt { at: Vec2, ticks: Size }

pub fn Haunt.new(at: Vec2) -> Haunt { Haunt { at, ticks: 0 } }

// Call this at each tick that she roams or scouts. Nothing holds her at her nest, since no stone
// can go there.
pub fn note_progress(edit world: World, id: Int) {
  is_at_her_nest = is_home(world, id, doorstep)
  edit body = world.bodies[id]
  if is_at_her_nest or field.distance(body.at, body.haunt.at) > breakaway {
    body.haunt = Haunt(body.at)
  } else {
    body.haunt.ticks += 1
  }
}

pub fn is_stuck(world: World, id: Int) -> Bool {
  body = world.bodies[id]
  body.haunt.ticks > patience and body.errand is :roam | :scout(_) and not is_cut_off(world, id)
}

// Whether others can jostle her aside. If they could while she's stuck, they might keep her in.
pub fn gives_way(world: World, id: Int) -> Bool { not is_stuck(world, id) }

// Which way she goes if she's stuck. A route can snag on a stone where it zigzags from cell to
// cell, so she heeds the next cell too. In case that isn't enough, she's left to wander for one
// second in five.
pub fn way_out(world: World, id: Int) -> Vec2? {
  if not is_stuck(world, id) { return none }
  (home, body) = (world.territory.home(world.roster.ants[id].colony), world.bodies[id])
  seconds = (body.haunt.ticks - patience) / ticks_per_second
  if seconds % 5 == 4 { return none }

  way = home.direction_from(body.at)
  way + home.direction_from(body.at + way * field.cell_size)
}
