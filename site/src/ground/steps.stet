// One step among the stones.
import shading { Vec2 }
import ./field { toward }
import ./margins { clearance, edge, squeeze }
import ./stones { Stones }

// Where a step ends. It slides along a stone that's in the way, and isn't taken if that would wedge
// the walker into another. A walker who is under a stone already may always move, so as to get out.
pub fn end_of_step(from: Vec2, to: Vec2, stones: Stones) -> Vec2 {
  var place = field.keep_inside(to, edge)
  if not stones.any_obstacle_within(place, clearance) { return place }

  for stone in stones.obstacles {
    if stone.is_within(place, clearance) {
      place = stone.at + toward(stone.at, place) * (stone.radius + clearance)
    }
  }

  place = field.keep_inside(place, edge)
  if stones.any_obstacle_within(place, squeeze) and not stones.any_obstacle_within(from, squeeze) {
    from
  } else {
    place
  }
}
