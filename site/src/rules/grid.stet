// The squares that a park is laid out on.

pub const columns = 14
pub const rows = 11

pub type Column = Int where 0 <= it < columns
pub type Row = Int where 0 <= it < rows
pub data Cell { x: Column, y: Row }

pub table Direction | dx: Int | dy: Int {
  east              | 1       | 0
  south             | 0       | 1
  west              | -1      | 0
  north             | 0       | -1
}

pub const all_cells: List<Cell> =
  List.filled_by(columns * rows, i => Cell { x: i % columns, y: i / columns })

// This is none beyond the fence.
pub fn cell_at(x: Int, y: Int) -> Cell? { Cell { x: try Column.of(x), y: try Row.of(y) } }

pub fn Cell.step(self, direction: Direction) -> Cell? {
  cell_at(@x + direction.dx, @y + direction.dy)
}

// The cell from which a step this way leads here.
pub fn Cell.behind(self, way: Direction) -> Cell? { cell_at(@x - way.dx, @y - way.dy) }

pub fn Cell.neighbors(self) -> List<Cell> {
  Direction.all.filter_map(direction => @step(direction))
}

// Whether the two share a side.
pub fn Cell.touches(self, other: Cell) -> Bool { (@x - other.x).abs() + (@y - other.y).abs() == 1 }

// This is none unless the two share a side.
pub fn Cell.direction_to(self, other: Cell) -> Direction? {
  Direction.all.first_where(direction => @step(direction) == other)
}

// Squaring keeps distances whole, so that no rule depends on rounding.
pub fn Cell.distance_squared(self, other: Cell) -> Int {
  claim result == (@x - other.x) * (@x - other.x) + (@y - other.y) * (@y - other.y)

  (dx, dy) = (other.x - @x, other.y - @y)
  dx * dx + dy * dy
}

// This is how far a lamp shines, a placard can be read and a spectacle diverts.
pub fn is_within_two(distance_squared: Int) -> Bool { distance_squared <= 5 }

pub proof fn two_cells_make_a_square_without_corners(a: Cell, b: Cell) {
  spec across = (a.x - b.x).abs()
  spec down = (a.y - b.y).abs()
  claim is_within_two(a.distance_squared(b))
    == (across <= 2 and down <= 2 and (across, down) != (2, 2))
}

// The cells that lead from this one to `goal`, each touching the one before. A quick pointer skips
// cells, and this fills them in.
pub fn Cell.walk_to(self, goal: Cell) -> List<Cell> {
  var cells = List<Cell>(), here = self
  while here != goal {
    (dx, dy) = (goal.x - here.x, goal.y - here.y)
    if dx.abs() >= dy.abs() { here.x += dx.clamp(-1, 1) } else { here.y += dy.clamp(-1, 1) }
    cells.push(here)
  }

  cells
}

test "a walk takes the fewest steps, and leaves no gaps" (from: Cell, to: Cell) {
  cells = [from] + from.walk_to(to)
  expect cells.last() == to
  expect cells.size == 1 + (from.x - to.x).abs() + (from.y - to.y).abs()
  for i in 1..cells.size { expect cells[i - 1].touches(cells[i]) }
}
