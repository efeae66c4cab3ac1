// Where something goes when it's under a stone.
import shading { Vec2 }
import ./field { distance }
import ./margins { clearance, edge, open_cell }
import ./stones { Stones, most_radius }
import ./walks { walk_within }

// Something that a stone lands on may have to cross all of it, and a cell more.
const longest_shove: F32 = 10
expect longest_shove >= 2 * (most_radius + open_cell) + field.cell_size

// A shove's path may be this much longer than a straight line. That gets it past the bumps along a
// wall, but not around its end.
const swerve: F32 = 0.5

// The nearest open sand, on either side of a wall, for something that comes down on a stone.
pub fn open_sand_near(place: Vec2, stones: Stones) -> Vec2 {
  if not stones.any_obstacle_within(place, clearance) { return place }

  field.center_of(stones.open[field.cell_at(place)])
}

// It hasn't moved, or it has gone at most ten units, to where it could have walked among these
// stones in all but a straight line. So it has neither crossed a wall nor gone around one.
// Its numbers are its own, so that a change to the two above can't loosen the claims.
pub spec fn keeps_its_side(from: Vec2, to: Vec2, stones: Stones) -> Bool {
  span = distance(from, to)
  identical(to, from) or (span <= 10 and walk_within(span + 0.5, from, to, stones) is not none)
}

// Where something goes that stood among the `former` stones: the nearest open sand on its own side.
pub fn shove(place: Vec2, stones: Stones, former: Stones) -> Vec2? {
  claim if result is some(sand) { keeps_its_side(place, sand, former) }

  if not stones.any_obstacle_within(place, clearance) { return place }

  field.cells_around(place, longest_shove)
    .filter(cell => stones.open[cell] == cell)
    .map(cell => field.keep_inside(field.center_of(cell), edge))
    .sorted_by(sand => distance(place, sand))
    .first_where(sand => {
      span = distance(place, sand)
      span <= longest_shove
        and not stones.any_obstacle_within(sand, clearance)
        and walk_within(span + swerve, place, sand, former) is not none
    })
}
