// How tournaments start: two foragers from different colonies bump into each other at a border.
import ../rules/colony { Colony }
import ../world { World }
import ./conduct { is_orderly }
import ./muster
import ./tournament

// The chance in each tick that two rivals who are touching make an issue of it.
const temper = 0.01

const least_quorum = 10
const extra_ants_per_place = 4

pub fn bump(edit world: World, a: Int, b: Int) {
  claim is_orderly(old world, world)

  (first, second) = (world.roster.ants[a], world.roster.ants[b])
  if first.colony == second.colony or first.duty != :foraging or second.duty != :foraging { return }
  if not world.rng.chance(temper) { return }
  if not muster.can_spare_one(world, first.colony)
      or not muster.can_spare_one(world, second.colony) {
    return
  }

  id = tournament.open(edit world, first.colony, second.colony, world.bodies[a].at) else return
  _ = muster.call(edit world, a, id)
  _ = muster.call(edit world, b, id)
}

// Until a side has this many, foragers who are passing join in without being fetched.
fn quorum(world: World, colony: Colony) -> Int {
  least_quorum + world.roster.extra_in(colony) / extra_ants_per_place
}

// A forager hears the commotion of a young tournament from some way off.
pub fn join_if_near(edit world: World, id: Int) {
  claim is_orderly(old world, world)

  (colony, at) = (world.roster.ants[id].colony, world.bodies[id].at)
  var heard: Int? = none
  for tournament_id, nearby in world.tournaments {
    side = nearby.sides.first_where(side => side.colony == colony) else continue
    if nearby.route.length_from(at) < 24 and side.present < quorum(world, colony) {
      heard = tournament_id
    }
  }

  if heard is some(tournament_id) and world.rng.chance(0.15) {
    _ = muster.call(edit world, id, tournament_id)
  }
}
