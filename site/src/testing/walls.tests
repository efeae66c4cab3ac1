// Walls for tests. Some are dragged as the viewer would drag them, along a path of straight moves.
// Others are lists of stones, for a world to begin with.
import math { tau }
import shading { Vec2, direction, vec2 }
import ../ground/stones { Stone }
import ../hand { Refusal }
import ../world { World }

// Drags the Stone tool along a path, and expects no stone to be refused.
pub fn drag_wall(edit world: World, path: [Vec2]) { expect try_wall(edit world, path).is_empty() }

// Drags on past any stone that's refused, as the page does, and returns the refusals.
pub fn try_wall(edit world: World, path: [Vec2]) -> List<Refusal> {
  var refusals = List<Refusal>()
  for place in places_on(path) {
    if hand.apply(edit world, :place_stone(place)) is some(refusal) { refusals.push(refusal) }
  }

  refusals
}

// Drags the Lift tool along a path.
pub fn lift_along(edit world: World, path: [Vec2]) {
  for place in places_on(path) { _ = hand.apply(edit world, :lift_stone(place)) }
}

fn places_on(path: [Vec2]) -> List<Vec2> {
  var places = List<Vec2>()
  for k in 1..path.size { places += hand.places_along(path[k - 1], path[k]) }
  places
}

// A closed path of this many moves. It goes clockwise, from `start` radians past its east side.
pub fn ring_around(center: Vec2, radius: F32, moves: Size, start: F32 = 0) -> List<Vec2> {
  List.filled_by(moves + 1, k => center + direction(start + tau * F32(k) / F32(moves)) * radius)
}

// A wall from the top of the field to the bottom, with a gap of this width at y = 50.
pub fn wall_at(x: F32, gap: F32) -> List<Stone> {
  var wall = List<Stone>()
  for k in 0..11 {
    offset = gap / 2 + 3 + F32(k) * 4.5
    wall.push(Stone { at: vec2(x, 50 - offset), radius: 3 })
    wall.push(Stone { at: vec2(x, 50 + offset), radius: 3 })
  }

  wall
}
