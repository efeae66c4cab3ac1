// Stones, which ants can neither walk through nor see past.
import math { tau }
import shading { Vec2, direction }
import ./field { Cell, distance, toward }
import ./gaps
import ./margins

pub const most_stones = 120

// A stone that the viewer lays has a radius between these.
pub const least_radius: F32 = 2.6
pub const most_radius: F32 = 3.5

// Something that a stone lands on may have to cross all of it, and a cell more.
const longest_shove: F32 = 10
expect longest_shove >= 2 * (most_radius + margins.open_cell) + field.cell_size

// A shove's path may be this much longer than a straight line. That gets it past the bumps along a
// wall, but not around its end.
const swerve: F32 = 0.5

// A walk around a stone is measured along a ring with this many corners.
const corners_per_stone = 24

pub data Stone { at: Vec2, radius: F32 }

// `obstacles` has the stones, and an unseen plug in each crack that's too narrow for an ant. `open`
// has, for each cell, the nearest one whose center is clear of them. A cell `is_passable` if it's
// open, or on the way through a gap.
pub type Stones {
  pub readonly all: List<Stone>,
  obstacles: List<Stone>,
  open: List<Cell>,
  is_passable: List<Bool>,
} where open.size == field.cell_count and is_passable.size == field.cell_count

pub fn Stones.new(take all: List<Stone>) -> Stones {
  tight = gaps.tight_between(all)
  cracks = tight.filter(gap => gap.width < margins.narrowest_gap).map(gap => gap.middle)
    + all.flat_map(gaps.cracks_at_edges)
  obstacles = all + cracks.map(at => Stone { at, radius: margins.narrowest_gap })
  open = nearest_open_cells(obstacles)

  var is_passable = List.filled_by(field.cell_count, cell => open[cell] == cell)
  for gap in tight {
    cells =
      gap.cells(place => obstacles.any(stone => stone.is_within(place, margins.way_through_gap)))
    for cell in cells { is_passable[cell] = true }
  }

  Stones { all, obstacles, open, is_passable }
}

fn nearest_open_cells(obstacles: [Stone]) -> List<Cell> {
  var open: List<Cell?> = List.filled_by(field.cell_count, cell => Cell.of(cell))
  for stone in obstacles {
    for cell in field.cells_around(stone.at, stone.radius + margins.open_cell) {
      if stone.is_within(field.center_of(cell), margins.open_cell) { open[cell] = none }
    }
  }

  var reached = Deque<Cell>()
  for cell in open.filter_map(cell => cell) { reached.push_back(cell) }

  // Open cells spread in under the stones, one ring at a time.
  while reached.pop_front() is some(cell) {
    for neighbor in field.neighbors(cell) {
      if open[neighbor] is not none { continue }
      open[neighbor] = open[cell]
      reached.push_back(neighbor)
    }
  }

  open.map(cell => cell else panic("stones never cover the whole field"))
}

pub fn Stone.is_within(self, place: Vec2, margin: F32) -> Bool {
  (place - @at).length_squared() < (@radius + margin) * (@radius + margin)
}

fn Stone.is_across(self, from: Vec2, to: Vec2, margin: F32) -> Bool {
  @is_within(field.nearest_on_line(@at, from, to), margin)
}

// Whether routes have to go around a cell. This goes by the grid, and the next two are exact.
pub fn Stones.is_cell_closed(self, cell: Cell) -> Bool { not @is_passable[cell] }

// This counts just the stones that the viewer sees.
pub fn Stones.any_stone_within(self, place: Vec2, margin: F32) -> Bool {
  @all.any(stone => stone.is_within(place, margin))
}

// This counts all that an ant walks around, which is the plugs too.
pub fn Stones.any_obstacle_within(self, place: Vec2, margin: F32) -> Bool {
  @obstacles.any(stone => stone.is_within(place, margin))
}

pub fn Stones.nearest_open(self, cell: Cell) -> Cell {
  if @is_cell_closed(cell) { @open[cell] } else { cell }
}

// Whether a stone stands between two places.
pub fn Stones.hide(self, from: Vec2, to: Vec2) -> Bool {
  @obstacles.any(stone => stone.is_across(from, to, margins.sight))
}

// Where a step ends. It slides along a stone that's in the way, and isn't taken if that would wedge
// the walker into another. A walker who is under a stone already may always move, so as to get out.
pub fn Stones.walk(self, from: Vec2, to: Vec2) -> Vec2 {
  var place = field.keep_inside(to, margins.edge)
  if not @any_obstacle_within(place, margins.clearance) { return place }

  for stone in @obstacles {
    if stone.is_within(place, margins.clearance) {
      place = stone.at + toward(stone.at, place) * (stone.radius + margins.clearance)
    }
  }

  place = field.keep_inside(place, margins.edge)
  if @any_obstacle_within(place, margins.squeeze)
      and not @any_obstacle_within(from, margins.squeeze) {
    from
  } else {
    place
  }
}

// The nearest open sand, on either side of a wall, for something that comes down on a stone.
pub fn Stones.open_sand_near(self, place: Vec2) -> Vec2 {
  if not @any_obstacle_within(place, margins.clearance) { return place }

  field.center_of(@open[field.cell_at(place)])
}

// It hasn't moved, or it has gone at most ten units, to where it could have walked among these
// stones in all but a straight line. So it has neither crossed a wall nor gone around one.
pub spec fn keeps_its_side(from: Vec2, to: Vec2, stones: Stones) -> Bool {
  span = distance(from, to)
  identical(to, from) or (span <= 10 and stones.walk_within(span + 0.5, from, to) is not none)
}

// Where something goes that stood among the `former` stones: the nearest open sand on its own side.
pub fn Stones.shove(self, place: Vec2, former: Stones) -> Vec2? {
  claim if result is some(sand) { keeps_its_side(place, sand, former) }

  if not @any_obstacle_within(place, margins.clearance) { return place }

  field.cells_around(place, longest_shove)
    .filter(cell => @open[cell] == cell)
    .map(cell => field.keep_inside(field.center_of(cell), margins.edge))
    .sorted_by(sand => distance(place, sand))
    .first_where(sand => {
      span = distance(place, sand)
      span <= longest_shove
        and not @any_obstacle_within(sand, margins.clearance)
        and former.walk_within(span + swerve, place, sand) is not none
    })
}

// The length of the shortest walk between two places, if it's no more than `limit`. A Route's
// lengths can be out by several units, which is too rough for a short walk.
pub fn Stones.walk_within(self, limit: F32, from: Vec2, to: Vec2) -> F32? {
  claim if result is some(length) { length <= limit and distance(from, to) <= limit }

  if not (distance(from, to) <= limit) { return none }
  near =
    @obstacles.filter(stone => stone.is_within(from.mix(to, 0.5), limit / 2 + margins.clearance))

  // Dijkstra's search, in straight lines from corner to corner.
  var ahead = corners_around(near)
    .filter(at => distance(from, at) + distance(at, to) <= limit)
    .map(at => Stop { at })
  ahead.push(Stop { at: to })
  var here = Stop { at: from, walked: 0 }
  while here.at != to {
    var nearest = 0
    for k in 0..ahead.size {
      walked = here.walked + distance(here.at, ahead[k].at)
      if walked < ahead[k].walked
          and not near.any(stone => stone.is_across(here.at, ahead[k].at, margins.squeeze)) {
        ahead[k].walked = walked
      }

      if ahead[k].walked < ahead[nearest].walked { nearest = k }
    }

    here = ahead.swap_remove(nearest)
    if not (here.walked <= limit) { return none }
  }

  here.walked
}

// A place on a walk, and the shortest way to it that has been found so far.
data Stop { at: Vec2, walked: F32 = F32.max_value() }

// The places where a walk may turn, as it skirts these stones.
fn corners_around(stones: [Stone]) -> List<Vec2> {
  stones
    .flat_map(
      stone => List.filled_by(
        corners_per_stone,
        k => stone.at
          + direction(tau * F32(k) / corners_per_stone) * (stone.radius + margins.clearance),
      )
    )
    .filter(at => field.keep_inside(at, 0) == at)
}
