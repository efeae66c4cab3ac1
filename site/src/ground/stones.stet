// Stones, which ants can neither walk through nor see past.
import shading { Vec2 }
import ./field { Cell, distance, toward }

pub const most_stones = 120

// An ant's middle stays this far from a stone.
const clearance: F32 = 0.5

pub data Stone { at: Vec2, radius: F32 }

// `covered` says which cells are too near a stone to walk on.
pub type Stones { pub readonly all: List<Stone>, covered: List<Bool> }
  where covered.size == field.cell_count

pub fn Stones.new(take all: List<Stone>) -> Stones {
  covered = List.filled_by(
    field.cell_count,
    cell => all.any(stone => stone.is_within(field.center_of(cell), clearance + 0.1)),
  )
  Stones { all, covered }
}

pub fn Stone.is_within(self, place: Vec2, margin: F32) -> Bool {
  (place - @at).length_squared() < (@radius + margin) * (@radius + margin)
}

pub fn Stones.covers(self, cell: Cell) -> Bool { @covered[cell] }

pub fn Stones.any_within(self, place: Vec2, margin: F32) -> Bool {
  @all.any(stone => stone.is_within(place, margin))
}

// Whether a stone stands between two places.
pub fn Stones.hide(self, from: Vec2, to: Vec2) -> Bool {
  @all.any(stone => stone.is_within(field.nearest_on_line(stone.at, from, to), 0.3))
}

// Where a step ends. It slides along a stone that's in the way, and isn't taken if that would wedge
// the walker into another. A walker who is under a stone already may always move, so as to get out.
pub fn Stones.walk(self, from: Vec2, to: Vec2) -> Vec2 {
  var place = field.keep_inside(to, 1)
  if not @any_within(place, clearance) { return place }

  for stone in @all {
    if stone.is_within(place, clearance) {
      place = stone.at + toward(stone.at, place) * (stone.radius + clearance)
    }
  }

  place = field.keep_inside(place, 1)
  if @any_within(place, 0.1) and not @any_within(from, 0.1) { from } else { place }
}

// The nearest open sand, for something that a stone has been put on.
pub fn Stones.open_sand_near(self, place: Vec2) -> Vec2 {
  if not @any_within(place, clearance) { return place }

  var nearest = place, least = F32.max_value()
  for cell in 0..field.cell_count {
    center = field.keep_inside(field.center_of(cell), 1)
    if not @covered[cell] and distance(center, place) < least {
      (nearest, least) = (center, distance(center, place))
    }
  }

  nearest
}
