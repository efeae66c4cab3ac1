// The display itself. Two ants stand tall, side by side and head to tail, and circle each other.
import shading { Vec2, direction }
import ../ground/chance { between }
import ../ground/field
import ../ground/stones { Stones }
import ../rules/roster { Ant, carries_on }
import ../world { World }
import ./body { Body, Post, march, tick_seconds }
import ./conduct { is_orderly, is_out_of_time, is_waiting }
import ./contest

const shortest_seconds: F32 = 3.5
const longest_seconds: F32 = 5.5

// Each ant is this far from the middle of their circle.
const radius: F32 = 0.85
const radians_a_second: F32 = 1.5

// Nothing happens unless the roster allows the pair. Afterward, each goes back to her own ranks.
pub fn begin(edit world: World, a: Int, b: Int) {
  proved require is_waiting(world, a) and is_waiting(world, b)
  proved require world.bodies[a].tournament() == world.bodies[b].tournament()
  claim is_orderly(old world, world)

  if not world.roster.pair(a, b) { return }
  seconds = between(edit world.rng, shortest_seconds, longest_seconds)
  for id in [a, b] {
    spot = contest.any_spot(edit world)
    if edit world.bodies[id].errand is :contend(post) {
      post = Post { ..post, spot, is_ready: false, display_left: seconds }
    }
  }
}

// This is done before anyone moves, so that no ant can have two encounters in one tick.
pub fn end_those_that_are_over(edit world: World) {
  claim carries_on(old world.roster, world.roster) and identical(world.bodies, old world.bodies)
  claim every id, was in old world.roster.ants {
    now = world.roster.ants[id]
    now == was
      or (was.duty is :displaying(rival)
        and now == Ant { ..was, duty: :called }
        and (is_out_of_time(world, id) or is_out_of_time(world, rival)))
  }

  for id, body in world.bodies {
    if body.errand is :contend(post) and post.display_left <= 0 { world.roster.part(id) }
  }
}

pub fn step(edit world: World, id: Int, rival: Int, post: Post) {
  proved require 0 <= id < world.bodies.size and identical(world.bodies[id].errand, :contend(post))
  claim is_orderly(old world, world)

  // Time runs slowly until they meet, but it does run, in case they never manage to.
  (at, other) = (world.bodies[id].at, world.bodies[rival].before)
  is_close = have_met(world, id, rival)
  spent = tick_seconds * if is_close { 1 } else { 0.4 }
  world.bodies[id].errand = :contend(Post { ..post, display_left: post.display_left - spent })

  if world.stones.hide(at, other) {
    // They could both see the middle of the tournament, so they can meet there.
    tournament = world.tournaments.get(post.tournament) else return
    world.follow(id, tournament.route.direction_from(at), march)
  } else if not is_close {
    world.follow(id, other - at, march)
  } else {
    circle(edit world.bodies[id], other, if (id + rival) % 2 == 0 { 1 } else { -1 }, world.stones)
  }
}

pub fn have_met(world: World, a: Int, b: Int) -> Bool {
  field.distance(world.bodies[a].before, world.bodies[b].before) < 4 * radius
}

// `spin` is 1 for clockwise, and -1 for the other way.
fn circle(edit body: Body, other: Vec2, spin: F32, stones: Stones) {
  outward = field.toward(other, body.at)
  turned = outward.rotate(direction(spin * radians_a_second * tick_seconds * 4))
  wanted = body.at.mix(other, 0.5) + turned * radius
  body.turn_toward(outward.perpendicular() * spin)
  body.shift((wanted - body.at) / 4, stones)
}
