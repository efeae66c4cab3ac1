// Calling ants to the border, and letting them go.
import ../rules/colony { Colony }
import ../rules/roster { leaves_enough_foraging }
import ../world { World }
import ./body { Post, dash }
import ./conduct { is_orderly }
import ./contest
import ./foraging
import ./homing { doorstep, head_home, is_cut_off, is_home, nearest_forager }

// A runner who reaches the nest calls this many of the foragers who are within earshot.
const recruits_per_runner = 3
const earshot: F32 = 40

// The chances in each second that a called ant needs a drop of honey, and that she tires.
const hunger = 0.04
const fatigue = 0.012

// Returns false if she's asleep or called already, or her colony can't spare her or feed her.
pub fn call(edit world: World, id: Int, tournament: Int) -> Bool {
  require 0 <= id < world.roster.ants.size
  claim is_orderly(old world, world)

  // She's called just if she's foraging, her colony has honey, and two in five of those who are
  // awake would still forage.
  spec was = old world.roster.ants[id]
  spec awake = old world.roster.ants.count(ant => ant.colony == was.colony and ant.duty != :asleep)
  spec away = old world.roster.ants.count(ant => ant.colony == was.colony and ant.is_called())
  claim result
    == (was.duty == :foraging
      and old world.roster.stores.honey(was.colony) > 0
      and (away + 1) * 5 <= awake * 3)
  claim if not result { identical(world, old world) }

  if not can_spare_one(world, world.roster.ants[id].colony) or not world.roster.call(id) {
    return false
  }

  world.bodies[id].errand = :contend(Post { tournament, spot: contest.any_spot(edit world) })
  world.bodies[id].is_hidden = contest.is_hidden(world, id)
  true
}

pub fn can_spare_one(world: World, colony: Colony) -> Bool {
  world.roster.stores.honey(colony) > 0
    and leaves_enough_foraging(world.roster.called_in(colony) + 1, world.roster.awake_in(colony))
}

pub fn release(edit world: World, id: Int) {
  claim is_orderly(old world, world)

  if world.roster.release(id) { foraging.resume(edit world, id, none) }
}

// She runs to the nest, raises the alarm, and goes back with whoever answers. Like them, she then
// has to find a place in the ranks.
pub fn run_for_help(edit world: World, id: Int, post: Post) {
  proved require 0 <= id < world.bodies.size and world.bodies[id].errand is :run_for_help(_)
  claim is_orderly(old world, world)

  // She calls at most three, and that's the end of her run.
  claim call.calls.size <= 3
  claim call never called or (world.bodies[id].errand is :contend(back) and back.has_run_for_help)

  if not world.tournaments.has(post.tournament) or is_cut_off(world, id) {
    return release(edit world, id)
  }

  if not is_home(world, id, doorstep) { return head_home(edit world, id, dash) }

  colony = world.roster.ants[id].colony
  world.last_alarms[Int(colony)] = world.tick
  for _ in 0..recruits_per_runner {
    invariant is_orderly(old world, world)

    if nearest_forager(world, colony, earshot, _ => true) is some(recruit) {
      _ = call(edit world, recruit, post.tournament)
    }
  }

  world.bodies[id].errand = :contend(Post { ..post, is_ready: false, has_run_for_help: true })
}

// She isn't released until she's home.
pub fn retreat(edit world: World, id: Int) {
  claim is_orderly(old world, world)

  if is_home(world, id, 2 * doorstep) or is_cut_off(world, id) { return release(edit world, id) }

  head_home(edit world, id, dash)
}

// Posturing costs honey. An ant who finds none is released to forage, and so is one who tires.
pub fn pass_a_second(edit world: World) {
  claim is_orderly(old world, world)
  claim every id, was in old world.roster.ants {
    (world.roster.ants[id].duty == :asleep) == (was.duty == :asleep)
  }

  for id in 0..world.bodies.size {
    ant = world.roster.ants[id]
    if not ant.is_called() { continue }
    goes_hungry = world.rng.chance(hunger) and not world.roster.feed(ant.colony)
    if goes_hungry or world.rng.chance(fatigue) { release(edit world, id) }
  }
}
