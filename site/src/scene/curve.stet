// The shape of the line. Each spot has a curve across its cell, which the paving, the railings and
// the guests all follow.
import ../rules/grid { Direction }
import ../rules/line { Line, Spot }
import ./iso { Point }

pub const deck_height = 27.0

// A quadratic Bézier curve.
pub data Curve { from: Point, bend: Point, to: Point }

pub fn Curve.at(self, share: F64) -> Point {
  @from.mixed(@bend, share).mixed(@bend.mixed(@to, share), share)
}

pub fn Curve.raised(self, by: F64) -> Curve {
  Curve {
    from: @from.moved(0.0, 0.0, by),
    bend: @bend.moved(0.0, 0.0, by),
    to: @to.moved(0.0, 0.0, by),
  }
}

pub fn Curve.path(self) -> Text { "M {@from.xy()} Q {@bend.xy()} {@to.xy()}" }

// The area between two curves that run the same way.
pub fn band(a: Curve, b: Curve) -> Text {
  "{a.path()} L {b.to.xy()} Q {b.bend.xy()} {b.from.xy()} Z"
}

// The line's way through one spot. It's heading `inward` as it enters, and `outward` as it leaves.
pub data Stretch {
  key position: Size,
  spot: Spot,
  inward: Direction,
  outward: Direction,
  course: Curve,
}

pub fn stretches(line: Line) -> List<Stretch> {
  List.filled_by(line.spots.size, position => stretch_at(line, position))
}

fn stretch_at(line: Line, position: Size) -> Stretch {
  (before, spot, after) =
    (line.spots.get(position - 1), line.spots[position], line.spots.get(position + 1))

  // Every gate is in the south fence.
  inward = before?.cell.direction_to(spot.cell) else :north
  outward = if after is some(next) {
    spot.cell.direction_to(next.cell)
  } else {
    way_to_ride(line, spot)
  }

  middle = iso.middle(spot.cell)
  from = Point { ..middle.toward(inward, -0.5), z: height_between(spot, before) }
  to = Point { ..middle.toward(outward else inward, 0.5), z: height_between(spot, after) }
  bend = Point {
    ..middle,
    z: if spot.level == :deck { deck_height } else { (from.z + to.z) / 2.0 },
  }

  Stretch { position, spot, inward, outward: outward else inward, course: Curve { from, bend, to } }
}

fn way_to_ride(line: Line, spot: Spot) -> Direction? {
  if not line.reaches_ride() { return none }
  Direction.all.first_where(
    way => spot.cell.step(way) is some(cell) and line.park.plot.terrain(cell) == :ride
  )
}

// The path on either side of a bridge becomes its ramp, but a tunnel stays on the ground.
fn height_between(spot: Spot, neighbor: Spot?) -> F64 {
  levels = [spot.level, neighbor?.level else spot.level]
  if levels.has(:deck) and not levels.has(:tunnel) { deck_height } else { 0.0 }
}

const half_width = 0.35

// The stretch's two edges, with the farther one first.
pub fn Stretch.edges(self) -> (Curve, Curve) {
  (left, right) = (@edge(-half_width), @edge(half_width))
  (a, b) = (left.at(0.5), right.at(0.5))
  if a.x + a.y <= b.x + b.y { (left, right) } else { (right, left) }
}

fn Stretch.edge(self, offset: F64) -> Curve {
  bend = @course.bend.toward(to_the_right(@inward), offset)
  Curve {
    from: @course.from.toward(to_the_right(@inward), offset),
    bend: if @inward == @outward { bend } else { bend.toward(to_the_right(@outward), offset) },
    to: @course.to.toward(to_the_right(@outward), offset),
  }
}

fn to_the_right(direction: Direction) -> Direction { Direction.all[(Int(direction) + 1) % 4] }
