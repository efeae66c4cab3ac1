// Measuring a short walk around the stones. A Route's lengths can be out by several units, which is
// too rough for that.
import math { tau }
import shading { Vec2, direction }
import ./field { distance }
import ./margins { clearance, squeeze }
import ./stones { Stone, Stones }

// A walk around a stone is measured along a ring with this many corners.
const corners_per_stone = 24

// The length of the shortest walk between two places, if it's no more than `limit`.
pub fn walk_within(limit: F32, from: Vec2, to: Vec2, stones: Stones) -> F32? {
  claim if result is some(length) { length <= limit and distance(from, to) <= limit }

  if not (distance(from, to) <= limit) { return none }
  near = stones.obstacles.filter(stone => stone.is_within(from.mix(to, 0.5), limit / 2 + clearance))

  // Dijkstra's search, in straight lines from corner to corner.
  var ahead = corners_around(near)
    .filter(at => distance(from, at) + distance(at, to) <= limit)
    .map(at => Stop { at })
  ahead.push(Stop { at: to })
  var here = Stop { at: from, walked: 0 }
  while here.at != to {
    var nearest = 0
    for k in 0..ahead.size {
      walked = here.walked + distance(here.at, ahead[k].at)
      if walked < ahead[k].walked
          and not near.any(stone => stone.is_across(here.at, ahead[k].at, squeeze)) {
        ahead[k].walked = walked
      }

      if ahead[k].walked < ahead[nearest].walked { nearest = k }
    }

    here = ahead.swap_remove(nearest)
    if not (here.walked <= limit) { return none }
  }

  here.walked
}

// A place on a walk, and the shortest way to it that has been found so far.
data Stop { at: Vec2, walked: F32 = F32.max_value() }

// The places where a walk may turn, as it skirts these stones.
fn corners_around(stones: [Stone]) -> List<Vec2> {
  stones
    .flat_map(
      stone => List.filled_by(
        corners_per_stone,
        k => stone.at + direction(tau * F32(k) / corners_per_stone) * (stone.radius + clearance),
      )
    )
    .filter(at => field.keep_inside(at, 0) == at)
}
