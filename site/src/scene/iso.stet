// The slanted view of the park. East runs down to the right, and south runs down to the left.
import ../rules/grid { Cell, Direction }

pub const width = 1000.0
pub const height = 664.0

const origin_x = 446.0
const origin_y = 82.0
const half_cell_width = 36.0
const half_cell_height = 21.0

// Inside this transform, flat things can be drawn in cells.
pub const flat: Text = "matrix({half_cell_width} {half_cell_height} {-half_cell_width} {half_cell_height} {origin_x} {origin_y})"

// `x` and `y` are in cells, with whole numbers at their middles. `z` is height, in pixels.
pub data Point { x: F64, y: F64, z: F64 = 0.0 }

pub fn middle(cell: Cell, z: F64 = 0.0) -> Point { Point { x: F64(cell.x), y: F64(cell.y), z } }

pub fn Point.moved(self, dx: F64, dy: F64, dz: F64 = 0.0) -> Point {
  Point { x: @x + dx, y: @y + dy, z: @z + dz }
}

pub fn Point.toward(self, direction: Direction, distance: F64) -> Point {
  @moved(F64(direction.dx) * distance, F64(direction.dy) * distance)
}

// The point that's `share` of the way to `other`.
pub fn Point.mixed(self, other: Point, share: F64) -> Point {
  @moved((other.x - @x) * share, (other.y - @y) * share, (other.z - @z) * share)
}

pub fn Point.screen_x(self) -> F64 { origin_x + (@x - @y) * half_cell_width }

pub fn Point.screen_y(self) -> F64 { origin_y + (@x + @y) * half_cell_height - @z }

// The point as it's written in a path.
pub fn Point.xy(self) -> Text { "{@screen_x().to_fixed(1)} {@screen_y().to_fixed(1)}" }

pub fn Point.translate(self) -> Text { "translate({@xy()})" }

pub fn polygon(corners: [Point]) -> Text { "M {corners.map(corner => corner.xy()).join(" L ")} Z" }

// The cell whose ground is drawn at this point of the picture.
pub fn cell_under(screen_x: F64, screen_y: F64) -> Cell? {
  across = (screen_x - origin_x) / half_cell_width
  down = (screen_y - origin_y) / half_cell_height
  grid.cell_at(
    try ((down + across) / 2.0).round().to_int(),
    try ((down - across) / 2.0).round().to_int(),
  )
}

// Things with a greater depth are nearer, and are drawn later.
pub fn depth(cell: Cell) -> Int { cell.x + cell.y }

pub const depths = grid.columns + grid.rows - 1

// The three faces of a box that can be seen, as paths.
pub data Block { top: Text, south: Text, east: Text }

// `far` and `near` are opposite corners of its base.
pub fn block(far: Point, near: Point, rise: F64) -> Block {
  (left, right) = (Point { ..near, x: far.x }, Point { ..near, y: far.y })
  Block {
    top: polygon([far, right, near, left].map(corner => corner.moved(0.0, 0.0, rise))),
    south: wall(left, near, rise),
    east: wall(near, right, rise),
  }
}

fn wall(from: Point, to: Point, rise: F64) -> Text {
  polygon([from, to, to.moved(0.0, 0.0, rise), from.moved(0.0, 0.0, rise)])
}

test "the pointer finds a cell right up to its corners" (cell: Cell) {
  for (dx, dy) in [(0.45, 0.45), (-0.45, 0.45), (0.45, -0.45), (-0.45, -0.45)] {
    point = middle(cell).moved(dx, dy)
    expect cell_under(point.screen_x(), point.screen_y()) == cell
  }
}

expect cell_under(0.0, 0.0) is none
