// What may happen to the ants within a tick. World.step's claims are in these terms, and so are
// those of its parts. None of it runs.
import ../rules/roster { Ant, carries_on, is_same_call }
import ../rules/tally { Tally }
import ../world { World }

// Her tally once this tick's wait has been counted. It counts if she's in the ranks, in plain view
// and has no opponent, and nothing else comes into it.
pub spec fn tally_after_wait(world: World, id: Int) -> Tally {
  require 0 <= id < world.roster.ants.size

  ant = world.roster.ants[id]
  is_waiting = id < world.bodies.size
    and ant.duty == :called
    and not world.bodies[id].is_hidden
    and world.bodies[id].errand is :contend(post)
    and post.is_ready
  if is_waiting { ant.tally.after_waiting() } else { ant.tally }
}

// What the ants may do to a world as they move, once the waits have been counted.
pub spec fn is_orderly(before: World, after: World) -> Bool {
  carries_on(before.roster, after.roster)
    and after.bodies.size == before.bodies.size
    and every id, was in before.roster.ants { only_meets(was, after.roster.ants[id]) }
}

// A display that's under way goes on, and a tally changes only by a call or by a new display.
spec fn only_meets(was: Ant, now: Ant) -> Bool {
  if was.duty is :displaying(_) { return now == was }

  tally = if is_same_call(was, now) { was.tally } else { Tally() }
  now.tally == if now.duty is :displaying(_) { tally.after_encounter() } else { tally }
}
