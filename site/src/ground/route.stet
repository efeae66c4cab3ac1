// The way to one place from everywhere else, around the stones.
import shading { Vec2, sqrt, vec2 }
import ./field { Cell, cell_size, columns, neighbors, rows }
import ./stones { Stones }
import ./walks { walk_within }

// No walk over open sand is longer than one that visits every cell.
pub const longest_walk: F32 = F32(field.cell_count) * cell_size

// Crossing a stone costs so much that any way around is shorter. It isn't infinite, so that a place
// which is walled off is still nearer to one nest than to another.
const stone_cost: F32 = 2 * longest_walk
const unknown: F32 = 1e9

// A nook between stones may be too fine for the grid, up to this far in.
const nook_depth: F32 = 2 * cell_size

// How closely a route looks at the stones. By the `grid` alone, a place that's deep in a nook may
// seem to be shut in, whether it's the goal or the start. A route that enters `nooks` measures the
// last few steps at each end.
pub type Detail = grid | nooks

// `lengths` has the length of the walk from each cell.
pub type Route { pub readonly goal: Vec2, pub readonly detail: Detail, lengths: List<F32> }
  where lengths.size == field.cell_count

// This solves the eikonal equation by fast sweeping, so that distances come out round. A search
// from cell to cell would make them octagons, and the borders would show it.
pub fn Route.new(goal: Vec2, stones: Stones, detail: Detail = :grid) -> Route {
  var route = Route { goal, detail, lengths: List.filled(field.cell_count, unknown) }
  start = stones.nearest_open(field.cell_at(goal))
  route.lengths[start] = 0
  for cell in neighbors(start) {
    if not stones.is_cell_closed(cell) {
      route.lengths[cell] = field.distance(field.center_of(cell), goal)
    }
  }

  route.settle(stones)
  if detail == :nooks { route.lead_into_nook(stones) }
  route
}

// The goal's cell may meet open sand only at a corner, which closes the route from everywhere.
fn Route.lead_into_nook(edit self, stones: Stones) {
  for cell in field.cells_around(@goal, nook_depth) {
    if stones.is_cell_closed(cell) or @lengths[cell] < longest_walk { continue }
    @lengths[cell] = walk_within(nook_depth, field.center_of(cell), @goal, stones) else continue
    @settle(stones)
  }
}

fn Route.settle(edit self, stones: Stones) {
  var has_changed = true
  while has_changed {
    has_changed = false
    for corner in 0..4 {
      if @sweep(stones, corner % 2 == 1, corner >= 2) { has_changed = true }
    }
  }
}

// Passes over the field from one corner. Returns whether any walk got noticeably shorter.
fn Route.sweep(edit self, stones: Stones, is_leftward: Bool, is_upward: Bool) -> Bool {
  var has_changed = false
  for y in 0..rows {
    row = if is_upward { rows - 1 - y } else { y }
    for x in 0..columns {
      column = if is_leftward { columns - 1 - x } else { x }
      cell = row * columns + column
      across = min(@length_in(column - 1, row), @length_in(column + 1, row))
      down = min(@length_in(column, row - 1), @length_in(column, row + 1))
      length =
        arrival(across, down, if stones.is_cell_closed(cell) { stone_cost } else { cell_size })
      if length < @lengths[cell] {
        if length < @lengths[cell] - 0.25 { has_changed = true }
        @lengths[cell] = length
      }
    }
  }

  has_changed
}

fn Route.length_in(self, column: Int, row: Int) -> F32 {
  if 0 <= column < columns and 0 <= row < rows { @lengths[row * columns + column] } else { unknown }
}

// When a wave that has reached two neighbors at right angles gets to the cell between them.
pub fn arrival(across: F32, down: F32, cost: F32) -> F32 {
  gap = across - down
  if gap.abs() >= cost { return min(across, down) + cost }
  (across + down + sqrt(2 * cost * cost - gap * gap)) / 2
}

pub fn Route.length_at(self, cell: Cell) -> F32 { @lengths[cell] }

// An ant beside a stone may be standing in a cell that counts as closed, so this looks next door.
pub fn Route.length_from(self, place: Vec2) -> F32 {
  cell = field.cell_at(place)
  var length = @lengths[cell]
  for neighbor in neighbors(cell) { length = min(length, @lengths[neighbor] + cell_size) }
  length
}

pub fn Route.is_open_from(self, place: Vec2, stones: Stones) -> Bool {
  @length_from(place) < longest_walk or (@detail == :nooks and @leads_out_of_nook(place, stones))
}

// Her cell and those next door may all be closed, so this looks farther.
fn Route.leads_out_of_nook(self, place: Vec2, stones: Stones) -> Bool {
  exits = field.cells_around(place, nook_depth).filter(cell => @lengths[cell] < longest_walk)
  exits.any(cell => walk_within(nook_depth, place, field.center_of(cell), stones) is not none)
}

// Which way to walk, as a unit vector.
pub fn Route.direction_from(self, place: Vec2) -> Vec2 {
  cell = field.cell_at(place)
  if @lengths[cell] < 2 * cell_size { return field.toward(place, @goal) }

  sides = neighbors(cell)
  vec2(@downhill(cell, sides[0], sides[1]), @downhill(cell, sides[2], sides[3])).normalize_or_zero()
}

// How steeply the lengths fall along one axis. It's negative if they fall toward `before`.
fn Route.downhill(self, cell: Cell, before: Cell, after: Cell) -> F32 {
  fall = max(@lengths[cell] - min(@lengths[before], @lengths[after]), 0)
  if @lengths[before] < @lengths[after] { -fall } else { fall }
}
