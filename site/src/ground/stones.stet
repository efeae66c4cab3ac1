// Stones, which ants can neither walk through nor see past, and the cells that they leave open.
import shading { Vec2 }
import ./field { Cell }
import ./gaps
import ./margins

pub const most_stones = 120

// A stone that the viewer lays has a radius between these.
pub const least_radius: F32 = 2.6
pub const most_radius: F32 = 3.5

pub data Stone { at: Vec2, radius: F32 }

// `obstacles` has the stones, and an unseen plug in each crack that's too narrow for an ant. `open`
// has, for each cell, the nearest one whose center is clear of them. A cell `is_passable` if it's
// open, or on the way through a gap.
pub type Stones {
  pub readonly all: List<Stone>,
  pub readonly obstacles: List<Stone>,
  pub readonly open: List<Cell>,
  is_passable: List<Bool>,
} where open.size == field.cell_count and is_passable.size == field.cell_count

pub fn Stones.new(take all: List<Stone>) -> Stones {
  tight = gaps.tight_between(all)
  cracks = tight.filter(gap => gap.width < margins.narrowest_gap).map(gap => gap.middle)
    + all.flat_map(gaps.cracks_at_edges)
  obstacles = all + cracks.map(at => Stone { at, radius: margins.narrowest_gap })
  open = nearest_open_cells(obstacles)

  var is_passable = List.filled_by(field.cell_count, cell => open[cell] == cell)
  for gap in tight {
    cells =
      gap.cells(place => obstacles.any(stone => stone.is_within(place, margins.way_through_gap)))
    for cell in cells { is_passable[cell] = true }
  }

  Stones { all, obstacles, open, is_passable }
}

fn nearest_open_cells(obstacles: [Stone]) -> List<Cell> {
  var open: List<Cell?> = List.filled_by(field.cell_count, cell => Cell.of(cell))
  for stone in obstacles {
    for cell in field.cells_around(stone.at, stone.radius + margins.open_cell) {
      if stone.is_within(field.center_of(cell), margins.open_cell) { open[cell] = none }
    }
  }

  var reached = Deque<Cell>()
  for cell in open.filter_map(cell => cell) { reached.push_back(cell) }

  // Open cells spread in under the stones, one ring at a time.
  while reached.pop_front() is some(cell) {
    for neighbor in field.neighbors(cell) {
      if open[neighbor] is not none { continue }
      open[neighbor] = open[cell]
      reached.push_back(neighbor)
    }
  }

  open.map(cell => cell else panic("stones never cover the whole field"))
}

pub fn Stone.is_within(self, place: Vec2, margin: F32) -> Bool {
  (place - @at).length_squared() < (@radius + margin) * (@radius + margin)
}

pub fn Stone.is_across(self, from: Vec2, to: Vec2, margin: F32) -> Bool {
  @is_within(field.nearest_on_line(@at, from, to), margin)
}

// Whether routes have to go around a cell. This goes by the grid, and the next two are exact.
pub fn Stones.is_cell_closed(self, cell: Cell) -> Bool { not @is_passable[cell] }

// This counts just the stones that the viewer sees.
pub fn Stones.any_stone_within(self, place: Vec2, margin: F32) -> Bool {
  @all.any(stone => stone.is_within(place, margin))
}

// This counts all that an ant walks around, which is the plugs too.
pub fn Stones.any_obstacle_within(self, place: Vec2, margin: F32) -> Bool {
  @obstacles.any(stone => stone.is_within(place, margin))
}

pub fn Stones.nearest_open(self, cell: Cell) -> Cell {
  if @is_cell_closed(cell) { @open[cell] } else { cell }
}

// Whether a stone stands between two places.
pub fn Stones.hide(self, from: Vec2, to: Vec2) -> Bool {
  @obstacles.any(stone => stone.is_across(from, to, margins.sight))
}
