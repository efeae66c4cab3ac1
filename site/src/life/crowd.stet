// Finds the ants that are near one another, and keeps them from walking through each other.
import shading { Vec2 }
import ../ground/field
import ./body { Body }

// Ants can reach each other with their antennae from this far apart.
pub const touch: F32 = 3.4

const columns = (field.size.x / touch).to_int_clamped() + 1
const rows = (field.size.y / touch).to_int_clamped() + 1

// Each pair of ants that are in touch, once.
pub fn pairs_in_touch(bodies: [Body]) -> List<(Int, Int)> {
  // Each square of a grid has a chain of the ants who've been seen in it so far.
  var latest: List<i32> = List.filled(columns * rows, -1), earlier = List<i32>()
  var pairs = List<(Int, Int)>()
  for id, body in bodies {
    if body.is_below() {
      earlier.push(-1)
      continue
    }

    column = (body.at.x / touch).to_int_clamped(1, columns - 2)
    row = (body.at.y / touch).to_int_clamped(1, rows - 2)
    for nearby in 0..9 {
      var other = latest[(row + nearby / 3 - 1) * columns + column + nearby % 3 - 1]
      while other >= 0 {
        if (bodies[other].at - body.at).length_squared() < touch * touch { pairs.push((other, id)) }
        other = earlier[other]
      }
    }

    earlier.push(replace(edit latest[row * columns + column], i32(id)))
  }

  pairs
}

// How far an ant at `place` gives way in one tick to another, if they'd like `room` between them.
pub fn nudge(place: Vec2, other: Vec2, room: F32) -> Vec2 {
  field.toward(other, place) * (max(room - field.distance(place, other), 0) * 0.16)
}
