// Reads back the way that the player drew, where their strokes run unbroken between the gate and
// the platform.
import ./grid { Cell, Direction }
import ./line { Level, Line, Spot }
import ./park { Park }

// The gate and the platform don't remember a heading. So this tries each way out of each of them,
// and keeps the longest. It's none if no strokes lead from one to the other.
pub fn as_drawn(park: Park) -> Line? {
  (gate, platform) = (park.plot.gate, park.plot.platform)
  forward = Direction.all.filter_map(way => follow(park, gate, way, platform))
  backward = Direction.all.filter_map(way => follow(park, platform, way, gate)?.reversed())
  lay(park, try (forward + backward).max_by(trail => trail.size))
}

// The cells that the headings lead through, on leaving `start` this way.
fn follow(park: Park, start: Cell, first_way: Direction, goal: Cell) -> List<Cell>? {
  var trail: List<Cell> = [start], next = try start.step(first_way)
  while next != goal {
    if park.paving(next) is none or trail.has(next) { return none }
    trail.push(next)

    // A stroke's last cell has no heading, but may be beside the goal.
    next = try next.step(park.heading(next) else try next.direction_to(goal))
  }

  trail + [goal]
}

fn lay(park: Park, trail: [Cell]) -> Line? {
  var laid = Line(park)
  for cell in trail[1..] {
    level = try Level.all.first_where(level => line.is_walkable(park, Spot { cell, level }))
    if not laid.extend(Spot { cell, level }) { return none }
  }

  laid
}
