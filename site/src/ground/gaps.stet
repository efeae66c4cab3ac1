// The gaps between stones. One that an ant fits through may be narrower than a cell, so the grid
// alone can't tell it from a crack that she doesn't.
import shading { Vec2, vec2 }
import ./field { Cell, distance, toward }
import ./margins
import ./stones { Stone }

// A gap that's this wide has open cells all the way through, however it lies on the grid.
const roomy: F32 = 3

// `middle` is at its narrowest point, and `through` is a unit vector.
pub data Gap { middle: Vec2, through: Vec2, width: F32 }

// It's negative if they overlap.
fn width_between(a: Stone, b: Stone) -> F32 { distance(a.at, b.at) - a.radius - b.radius }

// Whether an ant could pass between a stone and the nearest edge of the field.
fn is_clear_of_edges(stone: Stone) -> Bool {
  field.keep_inside(stone.at, stone.radius + margins.narrowest_gap_at_edge) == stone.at
}

// Whether a place is in a gap that an ant could pass through, with a side of it within `reach` each
// way. The field's edge may be one of the sides.
pub fn is_in_a_gap(place: Vec2, stones: [Stone], reach: F32) -> Bool {
  near = stones.filter(stone => stone.is_within(place, reach))
  if near.any(stone => stone.is_within(place, 0)) { return false }
  near.any(a => near.any(b => width_between(a, b) >= margins.narrowest_gap))
    or (field.keep_inside(place, reach) != place and near.any(is_clear_of_edges))
}

// The gaps that aren't roomy. Another stone may be standing in one.
pub fn tight_between(stones: [Stone]) -> List<Gap> {
  var gaps = List<Gap>()
  for k, a in stones {
    for b in stones[..k] {
      width = width_between(a, b)
      if width <= 0 or width >= roomy { continue }
      across = toward(a.at, b.at)
      middle = a.at + across * (a.radius + width / 2)
      gaps.push(Gap { middle, through: across.perpendicular(), width })
    }
  }

  gaps
}

// The middle of each crack between a stone and an edge of the field.
pub fn cracks_at_edges(stone: Stone) -> List<Vec2> {
  var cracks = List<Vec2>()
  for outward in [vec2(1, 0), vec2(-1, 0), vec2(0, 1), vec2(0, -1)] {
    rim = stone.at + outward * stone.radius
    width = max(field.size.dot(outward), 0) - rim.dot(outward)
    if 0 < width < margins.narrowest_gap_at_edge { cracks.push(rim + outward * (width / 2)) }
  }

  cracks
}

// The cells along its middle line, each way until it's roomy or something is in the way. Routes
// don't cut corners, so each cell shares a side with the one before.
pub fn Gap.cells(self, is_in_the_way: fn(Vec2) -> Bool) -> List<Cell> {
  var cells = List<Cell>()
  for way in [@through, @through * -1] {
    var last = @middle
    for tenths in 0..=35 {
      place = @middle + way * (F32(tenths) / 10)
      if field.keep_inside(place, margins.edge) != place or is_in_the_way(place) { break }
      cells.extend([field.cell_at(vec2(place.x, last.y)), field.cell_at(place)])
      last = place
    }
  }

  cells
}
