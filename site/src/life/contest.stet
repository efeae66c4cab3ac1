// What an ant does once she's called: go to the tournament, stand in her own side's ranks, take on
// the first free opponent that she sees, and act on what she makes of it.
import shading { Vec2, direction, sqrt, vec2 }
import ../ground/chance { between }
import ../ground/field
import ../rules/roster { Ant, carries_on }
import ../rules/tally { Verdict }
import ../world { World }
import ./body { Errand, Post, amble, dash, march }
import ./conduct { is_orderly, tally_after_wait }
import ./display
import ./muster
import ./tournament { Tournament }

// The chance in each tick that she looks at someone else in the crowd.
const glance_chance = 0.07

// The chance in each tick that she moves to another spot.
const restlessness = 0.004

// A spot on her own side of the crowd.
pub fn any_spot(edit world: World) -> Vec2 {
  vec2(between(edit world.rng, 0.45, 0.95), between(edit world.rng, -1.15, 1.15))
}

// Every free ant waits one more tick. That's counted before anyone moves, so it can't depend on who
// moves first, or on how far the crowd reaches.
pub fn count_waits(edit world: World) {
  claim carries_on(old world.roster, world.roster) and identical(world.bodies, old world.bodies)
  claim every id, was in old world.roster.ants {
    world.roster.ants[id] == Ant { ..was, tally: tally_after_wait(old world, id) }
  }

  for id in 0..world.bodies.size {
    // Counting one ant's wait makes no difference to whether another's is counted.
    invariant every k, was in old world.roster.ants {
      world.roster.ants[k]
        == if k < id { Ant { ..was, tally: tally_after_wait(old world, k) } } else { was }
    }

    if is_free(world, id) { world.roster.keep_waiting(id) }
  }
}

pub fn step(edit world: World, id: Int, post: Post) {
  proved require 0 <= id < world.bodies.size and identical(world.bodies[id].errand, :contend(post))
  proved require id < world.roster.ants.size and world.roster.ants[id].duty is not :displaying(_)
  claim is_orderly(old world, world)

  tournament = world.tournaments.get(post.tournament) else return muster.release(edit world, id)
  at = world.bodies[id].at
  if not tournament.route.is_open_from(at, world.stones) { return muster.release(edit world, id) }
  if not tournament.is_attended_from(at) {
    return world.follow(id, tournament.route.direction_from(at), dash)
  }

  if errand_for(world.roster.ants[id].tally.verdict(), post) is some(errand) {
    world.bodies[id].errand = errand
    return
  }

  mill_about(edit world, id, post)
  if is_free(world, id)
      and world.rng.chance(glance_chance)
      and glance(edit world, id, post) is some(other)
      and is_free(world, other) {
    display.begin(edit world, id, other)
  }
}

// What she leaves the tournament to do, if anything. She runs for help only once.
fn errand_for(verdict: Verdict, post: Post) -> Errand? {
  match verdict {
    :stay => none
    :fetch_help => if post.has_run_for_help { none } else { Errand.run_for_help(post) }
    :retreat => Errand.retreat(post)
  }
}

// Call this whenever ants, tournaments or stones have moved.
pub fn mark_the_hidden(edit world: World) {
  claim identical(world.roster, old world.roster) and world.bodies.size == old world.bodies.size
  claim every id, was in old world.bodies { identical(world.bodies[id].errand, was.errand) }

  for id in 0..world.bodies.size { world.bodies[id].is_hidden = is_hidden(world, id) }
}

// An ant who's behind a stone is out of the count. Nobody finds her, and she isn't yet waiting. One
// who's still on her way is out of the count anyway.
pub fn is_hidden(world: World, id: Int) -> Bool {
  :contend(post) = world.bodies[id].errand else return false
  tournament = world.tournaments.get(post.tournament) else return false
  at = world.bodies[id].at
  (post.is_ready or tournament.is_attended_from(at)) and world.stones.hide(at, tournament.at)
}

// She has taken her place in the ranks, in plain view, and has no opponent.
pub fn is_free(world: World, id: Int) -> Bool {
  :contend(post) = world.bodies[id].errand else return false
  post.is_ready and not world.bodies[id].is_hidden and world.roster.ants[id].duty == :called
}

// Her eye falls on one of the ants in her stretch of the line, who may be friend or foe, and busy
// or free. So the more free opponents there are in the crowd, the sooner she finds one.
fn glance(edit world: World, id: Int, post: Post) -> Int? {
  claim if result is some(other) {
    0 <= other < world.bodies.size and world.bodies[other].tournament() == post.tournament
  }

  tournament = try world.tournaments.get(post.tournament)
  homeward = world.territory.home(world.roster.ants[id].colony).direction_from(tournament.at)
  (at, stretch) = (world.bodies[id].at, tournament.radius() * 0.9)
  var in_view = List<Int>()
  for other, body in world.bodies {
    invariant every seen in in_view {
      0 <= seen < world.bodies.size and world.bodies[seen].tournament() == post.tournament
    }

    if body.tournament() != post.tournament or body.is_hidden { continue }
    if homeward.cross(body.at - at).abs() < stretch { in_view.push(other) }
  }

  world.rng.choice(in_view)
}

// She walks to her spot and stands there, facing the front, until she gets restless.
fn mill_about(edit world: World, id: Int, post: Post) {
  proved require 0 <= id < world.bodies.size and identical(world.bodies[id].errand, :contend(post))
  claim is_orderly(old world, world) and world.bodies[id].tournament() == post.tournament

  tournament = world.tournaments.get(post.tournament) else return
  (at, home) = (world.bodies[id].at, world.territory.home(world.roster.ants[id].colony))
  spot = tournament.at + post.spot.rotate(home.direction_from(tournament.at)) * tournament.radius()
  has_arrived = field.distance(at, spot) < 1.5
  is_past_gap = home.length_from(at) > home.length_from(tournament.at) - tournament.radius() * 0.6

  if has_arrived {
    world.bodies[id].turn_toward(tournament.at - at)
  } else if is_past_gap and world.stones.hide(at, spot) {
    world.follow(id, home.direction_from(at), march)
  } else {
    world.follow(id, spot - at, if post.is_ready { amble } else { march })
  }

  is_restless = world.rng.chance(restlessness)
  world.bodies[id].errand = :contend(Post {
    ..post,
    spot: if is_restless { any_spot(edit world) } else { post.spot },
    is_ready: post.is_ready or has_arrived or is_restless,
  })
}
