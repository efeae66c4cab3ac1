// The patch of desert, and the grid of cells that covers it. An ant is about two units long. The
// origin is the top left corner, and y runs down.
import shading { Vec2, clamp, vec2 }

pub const columns = 144
pub const rows = 80
pub const cell_count = columns * rows
pub const cell_size: F32 = 1.25
pub const size: Vec2 = vec2(F32(columns), F32(rows)) * cell_size

// Cells are numbered in rows from the top.
pub type Cell = Int where 0 <= it < cell_count

// A place that's outside the field belongs to the nearest cell.
pub fn cell_at(place: Vec2) -> Cell {
  column = (place.x / cell_size).to_int_clamped(0, columns - 1)
  row = (place.y / cell_size).to_int_clamped(0, rows - 1)
  row * columns + column
}

pub fn center_of(cell: Cell) -> Vec2 {
  vec2(F32(cell % columns) + 0.5, F32(cell / columns) + 0.5) * cell_size
}

// The cells of the square that reaches this far each way from a place.
pub fn cells_around(place: Vec2, reach: F32) -> List<Cell> {
  (first, last) = (cell_at(place - vec2(reach, reach)), cell_at(place + vec2(reach, reach)))
  var cells = List<Cell>()
  for row in first / columns..=last / columns {
    for column in first % columns..=last % columns { cells.push(row * columns + column) }
  }

  cells
}

// The nearest place that's at least `margin` inside the field.
pub fn keep_inside(place: Vec2, margin: F32) -> Vec2 {
  vec2(clamp(place.x, margin, size.x - margin), clamp(place.y, margin, size.y - margin))
}

pub fn distance(a: Vec2, b: Vec2) -> F32 { (a - b).length() }

// The unit vector that points from one place to another.
pub fn toward(from: Vec2, to: Vec2) -> Vec2 { (to - from).normalize_or_zero() }

// The point on the line from `start` to `end` that's nearest to `place`.
pub fn nearest_on_line(place: Vec2, start: Vec2, end: Vec2) -> Vec2 {
  span = end - start
  start + span * clamp((place - start).dot(span) / max(span.length_squared(), 1e-6), 0, 1)
}

// The cells to the left, to the right, above and below. At an edge, the cell stands in for one.
pub fn neighbors(cell: Cell) -> [Cell; 4] {
  column = cell % columns
  [
    if column > 0 { cell - 1 } else { cell },
    if column < columns - 1 { cell + 1 } else { cell },
    if cell >= columns { cell - columns } else { cell },
    if cell < cell_count - columns { cell + columns } else { cell },
  ]
}
