// What may happen to the ants within a tick. World.step's claims are in these terms, and so are
// those of its parts. None of it runs.
import ../rules/roster { Ant, carries_on, is_same_call }
import ../rules/tally { Tally }
import ../world { World }
import ./body { Errand }

// She's in the ranks, in plain view, and has no opponent.
pub spec fn is_waiting(world: World, id: Int) -> Bool {
  0 <= id < min(world.bodies.size, world.roster.ants.size)
    and world.roster.ants[id].duty == :called
    and not world.bodies[id].is_hidden
    and world.bodies[id].errand is :contend(post)
    and post.is_ready
}

// Her clock for a display has run down.
pub spec fn is_out_of_time(world: World, id: Int) -> Bool {
  0 <= id < world.bodies.size
    and world.bodies[id].errand is :contend(post)
    and post.display_left <= 0
}

// Her tally once this tick's wait has been counted.
pub spec fn tally_after_wait(world: World, id: Int) -> Tally {
  require 0 <= id < world.roster.ants.size

  tally = world.roster.ants[id].tally
  if is_waiting(world, id) { tally.after_waiting() } else { tally }
}

// Her errand fits her duty, and if she's running for help or retreating, that's her own verdict.
pub spec fn suits(ant: Ant, errand: Errand) -> Bool {
  match errand {
    :roam | :fetch(_) | :scout(_) | :carry_home(_) | :turn_in(_) => ant.duty == :foraging
    :sleep => ant.duty == :asleep
    :contend(_) => ant.is_called()
    :run_for_help(_) => ant.duty == :called and ant.tally.verdict() == :fetch_help
    :retreat(_) => ant.duty == :called and ant.tally.verdict() == :retreat
  }
}

// How far she has got in one call. It never goes back, so she runs for help at most once, and
// doesn't return from a retreat.
pub spec fn stage_of(errand: Errand) -> Int {
  match errand {
    :roam | :fetch(_) | :scout(_) | :carry_home(_) | :turn_in(_) | :sleep => 0
    :contend(post) => if post.has_run_for_help { 3 } else { 1 }
    :run_for_help(_) => 2
    :retreat(_) => 4
  }
}

pub spec fn keeps_to_errands(before: World, after: World) -> Bool {
  after.roster.ants.size >= before.roster.ants.size
    and after.bodies.size >= before.bodies.size
    and every id in 0..min(before.bodies.size, before.roster.ants.size) {
      was = before.roster.ants[id]
      now = after.roster.ants[id]
      if suits(was, before.bodies[id].errand) {
        suits(now, after.bodies[id].errand)
          and if is_same_call(was, now) and now.is_called() {
            stage_of(after.bodies[id].errand) >= stage_of(before.bodies[id].errand)
          }
      }
    }
}

// A tournament may have opened, but none has changed, and nor has the ground.
pub spec fn moves_no_border(before: World, after: World) -> Bool {
  identical(after.territory, before.territory)
    and identical(after.stones, before.stones)
    and after.tournaments_held >= before.tournaments_held
    and every id, now in after.tournaments {
      identical(before.tournaments.get(id), some(now))
        or (id >= before.tournaments_held and identical(now.at, now.began_at))
    }
}

// What the ants may do to a world as they move, once the waits have been counted.
pub spec fn is_orderly(before: World, after: World) -> Bool {
  carries_on(before.roster, after.roster)
    and after.roster.ants.size == before.roster.ants.size
    and after.bodies.size == before.bodies.size
    and keeps_to_errands(before, after)
    and moves_no_border(before, after)
    and lets_sleepers_lie(before, after)
    and every id, was in before.roster.ants { only_meets(was, after.roster.ants[id]) }
}

pub spec fn is_turning_in(world: World, id: Int) -> Bool {
  0 <= id < world.bodies.size and world.bodies[id].errand is :turn_in(_)
}

// Nothing happens to a sleeper, nobody is sent home, and only one who has been sent goes below.
spec fn lets_sleepers_lie(before: World, after: World) -> Bool {
  after.roster.ants.size == before.roster.ants.size and every id, was in before.roster.ants {
    now = after.roster.ants[id]
    if was.duty == :asleep { now == was } else { now.duty != :asleep or is_turning_in(before, id) }
      and if is_turning_in(after, id) { is_turning_in(before, id) }
  }
}

// What the colonies' turns may do to the ants: wake a sleeper, or send a forager home.
pub spec fn only_wakes_or_sends(before: World, after: World) -> Bool {
  carries_on(before.roster, after.roster)
    and keeps_to_errands(before, after)
    and after.roster.ants.size == before.roster.ants.size
    and after.bodies.size == before.bodies.size
    and every id, was in before.roster.ants {
      now = after.roster.ants[id]
      now == was or (was.duty == :asleep and now == Ant { ..was, duty: :foraging })
    }
}

// A display that's under way goes on, and a tally changes only by a call or by a new display.
spec fn only_meets(was: Ant, now: Ant) -> Bool {
  if was.duty is :displaying(_) { return now == was }

  tally = if is_same_call(was, now) { was.tally } else { Tally() }
  now.tally == if now.duty is :displaying(_) { tally.after_encounter() } else { tally }
}
