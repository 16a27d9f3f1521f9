// Reads back the way that the player drew, where their strokes run unbroken between the gate and
// the platform.
import ./grid { Cell, Direction }
import ./line { Level, Line, Spot }
import ./park { Park }

// The gate and the platform don't remember a heading. So this tries each way out of each of them,
// and keeps the longest. It's none if no strokes lead from one to the other.
pub fn as_drawn(park: Park) -> Line? {
  (gate, platform) = (park.plot.gate, park.plot.platform)
  forward = Direction.all.filter_map(way => follow(park, gate, way, platform))
  backward = Direction.all.filter_map(way => follow(park, platform, way, gate)?.reversed())
  lay(park, try (forward + backward).max_by(trail => trail.size))
}

// The cells that the headings lead through, on leaving `start` this way.
fn follow(park: Park, start: Cell, first_way: Direction, goal: Cell) -> List<Cell>? {
  var trail: List<Cell> = [start], next = try start.step(first_way)
  while next != goal {
    passes = if (try park.paving(next)) == :bridge { 2 } else { 1 }
    if trail.count(cell => cell == next) == passes { return none }
    way = try way_on(park, trail[trail.size - 1], next, goal)
    trail.push(next)
    next = try next.step(way)
  }

  trail + [goal]
}

fn way_on(park: Park, before: Cell, here: Cell, goal: Cell) -> Direction? {
  // A stroke's last cell has no heading, but may be beside the goal.
  heading = park.heading(here) else return here.direction_to(goal)

  // A crossing only remembers the second stroke over it, and the first went straight on.
  if is_crossed(park, here, heading) { before.direction_to(here) } else { heading }
}

// Whether this is a bridge that a stroke runs straight over, this way. The stroke may come by
// other bridges, which have forgotten it.
fn is_crossed(park: Park, here: Cell, way: Direction) -> Bool {
  var cell = here
  while park.paving(cell) == :bridge {
    cell = grid.cell_at(cell.x - way.dx, cell.y - way.dy) else return false
    if park.heading(cell) == way { return true }
  }

  false
}

fn lay(park: Park, trail: [Cell]) -> Line? {
  var laid = Line(park)
  for i in 1..trail.size {
    spots = Level.all
      .map(level => Spot { cell: trail[i], level })
      .filter(spot => line.is_walkable(park, spot) and not laid.spots.has(spot))

    // The first pass takes a bridge's deck, unless the second needs it to reach another bridge.
    leaves_deck = trail[i + 1..].find(trail[i]) is some(gap)
      and [trail[i + gap], trail[i + gap + 2]].any(cell => park.paving(cell) == :bridge)
    if not laid.extend(try if leaves_deck { spots.last() } else { spots.first() }) { return none }
  }

  laid
}
