// Reads back the way that the player drew between the gate and the platform. headings.stet says
// where this fits in.
import ./grid { Cell, Direction }
import ./headings
import ./line { Level, Line, Spot }
import ./mending
import ./park { Park }

// The gate and the platform don't remember a heading. So this tries each way out of each of them,
// in each guess at the strokes, and keeps the line that best explains the paving. It's none if no
// strokes lead from one to the other.
pub fn as_drawn(park: Park) -> Line? {
  claim if result is some(drawn) { identical(drawn.park, park) }

  (gate, platform) = (park.plot.gate, park.plot.platform)
  found = mending.guesses(park)
    .flat_map(guess => trails(guess, gate, platform) + trails(guess, platform, gate))
  for trail in reverse found.sorted_by(trail => fit(park, trail)) {
    if lay(park, if trail[0] == gate { trail } else { trail.reversed() }) is some(laid) {
      return laid
    }
  }

  none
}

// The best trail covers the most cells, then follows the most headings, and then is the shortest.
fn fit(park: Park, trail: [Cell]) -> (Int, Int, Int) {
  var followed = Set<Cell>()
  for i in 1..trail.size {
    from = trail[i - 1]
    if park.points_to(from) == trail[i] { followed.add(from) }
  }

  (Set.of(trail).size, followed.size, -trail.size)
}

fn trails(park: Park, start: Cell, goal: Cell) -> List<List<Cell>> {
  direct = Direction.all.filter_map(way => follow(park, start, way, goal))
  var found = copy direct

  // A detour that's drawn out of the goal runs into the line, which leads it back there.
  for round_trip in Direction.all.filter_map(way => follow(park, goal, way, goal)) {
    for trail in direct {
      fork = trail.find_where(cell => round_trip.has(cell)) else continue
      length = round_trip.find(trail[fork]) else continue
      found.push(trail[..fork] + round_trip[..length + 1].reversed())
    }
  }

  found
}

// The cells that the headings lead through, on leaving `start` this way.
fn follow(park: Park, start: Cell, first_way: Direction, goal: Cell) -> List<Cell>? {
  var trail: List<Cell> = [start], next = try start.step(first_way)

  // No line has more than two spots in a cell, so any that goes on longer is going round and round.
  for _ in 0..2 * grid.all_cells.size {
    if next == goal { return trail + [goal] }
    if park.paving(next) != :bridge and trail.find(next) is some(fork) {
      (trail, next) = try out_of_loop(park, trail, fork, goal)
      continue
    }

    if park.paving(next) is none { return none }
    way = try way_on(park, trail[trail.size - 1], next, goal)
    trail.push(next)
    next = try next.step(way)
  }

  none
}

// A detour that's drawn against the line makes a loop back to `fork`, and cuts off the stroke that
// went on. This takes the longest way round the loop to that stroke, or else to the goal. It gives
// the new trail, and the cell that comes next.
fn out_of_loop(park: Park, trail: [Cell], fork: Int, goal: Cell) -> (List<Cell>, Cell)? {
  var ways_out = List<(List<Cell>, Cell)>()
  for last in fork + 1..trail.size {
    for exit in trail[last].neighbors() {
      if exit != goal and (trail.has(exit) or not headings.starts_stroke(park, exit)) { continue }
      ways_out.push((trail[..last + 1], exit))
      ways_out.push((trail[..fork + 1] + trail[last..].reversed(), exit))
    }
  }

  ways_out.max_by(((way, exit)) => (exit != goal, way.size))
}

fn way_on(park: Park, before: Cell, here: Cell, goal: Cell) -> Direction? {
  // A stroke's last cell has no heading, but may be beside the goal.
  heading = park.heading(here) else return here.direction_to(goal)

  // A crossing only remembers the second stroke over it, and the first went straight on.
  if runs_straight_over_bridge(park, here, heading) { before.direction_to(here) } else { heading }
}

// Whether this is a bridge that a stroke runs straight over, this way. The stroke may come by
// other bridges, which have forgotten it for a later one that ran straight over them.
fn runs_straight_over_bridge(park: Park, here: Cell, way: Direction) -> Bool {
  var cell = here
  while park.paving(cell) == :bridge {
    cell = cell.behind(way) else return false
    heading = park.heading(cell) else return false
    if heading == way { return true }
    if park.heading(cell.behind(heading) else return false) != heading { return false }
  }

  false
}

fn lay(park: Park, trail: [Cell]) -> Line? {
  var laid = Line(park)
  for i in 1..trail.size {
    spots = Level.all
      .map(level => Spot { cell: trail[i], level })
      .filter(spot => line.is_walkable(park, spot) and not laid.spots.has(spot))

    // The first pass takes a bridge's deck, unless the second needs it to reach another bridge.
    leaves_deck = trail[i + 1..].find(trail[i]) is some(gap)
      and [trail[i + gap], trail[i + gap + 2]].any(cell => park.paving(cell) == :bridge)
    if not laid.extend(try if leaves_deck { spots.last() } else { spots.first() }) { return none }
  }

  laid
}
