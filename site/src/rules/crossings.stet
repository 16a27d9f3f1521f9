// Finds where the player's strokes cross straight over each other, before there's a bridge there.
//
// A crossing only remembers the later stroke. The earlier shows as a tile that points to it, and
// one opposite that nothing points to. The gate and the platform have no heading, so a stroke may
// have left or met them any way. headings.stet says where this fits in.
import ./grid { Cell, Direction }
import ./headings
import ./line { Line }
import ./park { Park, Paving }
import ./railings

// Whether the game takes this cell for a crossing that has no bridge yet. That only goes by the
// strokes, and doesn't ask what line the bridge would make.
pub fn is_unbridged_crossing(park: Park, cell: Cell) -> Bool {
  if park.paving(cell) == :bridge or not has_crossing_headings(park, cell) { return false }

  // Beside the gate or the platform, a stroke that only passes once can look as if it crossed.
  stroke = longest_stroke(park)
  stroke.count(it => it == cell) != 1 or not cell.neighbors().all(it => stroke.has(it))
}

// Whether the line really would cross itself somewhere new, if the player paid for the bridges.
// Some crossings only count once the others have theirs, and a cell that only looks like one can
// spoil them, so this tries them all together and each alone.
pub fn could_line_gain_a_crossing(park: Park) -> Bool {
  found = grid.all_cells.filter(cell => is_unbridged_crossing(park, cell))
  would_line_cross_at(park, found) or found.any(cell => would_line_cross_at(park, [cell]))
}

// Whether the line would cross itself at one of these cells, if they all had bridges.
fn would_line_cross_at(park: Park, bridges: [Cell]) -> Bool {
  // A crossing is still waiting for its bridge when the player can't afford one yet.
  var bridged = park.with_more_coins(bridges.size * Paving.bridge.cost)
  for cell in bridges {
    bridged.put(cell, :paving(:bridge, park.heading(cell))) catch _ { panic("it's paid for") }
  }

  cells = railings.join(bridged).cells()
  bridges.any(cell => cells.count(it => it == cell) == 2)
}

// Whether the line uses all the paving, and runs as that was drawn. Then no crossing is waiting for
// a bridge, though a cell beside water or a bridge may look like one.
//
// Until a stroke's crossings all have bridges, a line can only take in the whole of it by cutting
// corners. That leaves a tile that points to another part of the line, or a turn on a crossing.
pub fn runs_as_drawn(line: Line) -> Bool {
  (park, cells) = (line.park, line.cells())
  if not line.loose_cells().is_empty() { return false }
  for i in 1..cells.size - 1 {
    (before, cell, after) = (cells[i - 1], cells[i], cells[i + 1])
    if cells.count(it => it == cell) == 2 {
      if before.direction_to(cell) != cell.direction_to(after) { return false }
    } else if park.points_to(cell) is some(to) and cells.has(to) and to != before and to != after {
      if not is_on_plain_loop(park, cell) { return false }
    }
  }

  true
}

// A detour that's drawn against the line leaves such a tile too, but its headings go round in a
// loop. A single stroke's only do that where water or a bridge has lost the way out.
fn is_on_plain_loop(park: Park, start: Cell) -> Bool {
  var cell = start
  for _ in grid.all_cells {
    if park.paving(cell) == :bridge or cell.neighbors().any(it => is_undrawn_water(park, it)) {
      return false
    }

    cell = park.points_to(cell) else return false
    if cell == start { return true }
  }

  false
}

fn is_undrawn_water(park: Park, cell: Cell) -> Bool {
  park.plot.terrain(cell) == :water and park.heading(cell) is none
}

fn longest_stroke(park: Park) -> List<Cell> {
  strokes = [park.plot.gate, park.plot.platform].flat_map(
    end => Direction.all.map(way => stroke_from(park, end, way))
  )
  strokes.max_by(cells => (Set.of(cells).size, -cells.size)) else panic("there are eight")
}

// Follows the headings, and goes straight over whatever looks like a crossing.
fn stroke_from(park: Park, start: Cell, first_way: Direction) -> List<Cell> {
  var cells: List<Cell> = [start], way = first_way
  while cells[cells.size - 1].step(way) is some(next) and cells.count(it => it == next) < 2 {
    if park.paving(next) is none and not park.plot.is_gate_or_platform(next) { break }
    cells.push(next)
    heading = park.heading(next) else break
    if not has_crossing_headings(park, next) { way = heading }
  }

  cells
}

// Whether the headings near this cell are those that a crossing leaves, with a bridge or without.
fn has_crossing_headings(park: Park, cell: Cell) -> Bool {
  heading = park.heading(cell) else return false

  // A stroke's later pass can't be its first step.
  comes_from(park, cell, heading) is some(from)
    and not park.plot.is_gate_or_platform(from)
    and across(heading)
      .any(way => comes_from(park, cell, way) is not none and goes_on(park, cell, way))
}

fn across(way: Direction) -> List<Direction> {
  if way is (:east | :west) { [:south, :north] } else { [:east, :west] }
}

// Where a stroke came from, if one ran straight to the cell this way. It may have come by other
// crossings, which have forgotten it for a later stroke.
fn comes_from(park: Park, cell: Cell, way: Direction) -> Cell? {
  from = try cell.behind(way)
  if is_entered(park, cell, way) { return from }
  is_overdrawn = across(way).any(
    other => park.heading(from) == other
      and from.behind(other) is some(before)
      and park.heading(before) == other
  )
  if is_overdrawn { comes_from(park, from, way) } else { none }
}

// Whether a stroke ran straight on from the cell this way, perhaps over other crossings.
fn goes_on(park: Park, cell: Cell, way: Direction) -> Bool {
  if is_left(park, cell, way) { return true }
  to = cell.step(way) else return false
  park.paving(to) is not none
    and across(way).any(other => is_entered(park, to, other) and is_left(park, to, other))
    and goes_on(park, to, way)
}

fn is_entered(park: Park, cell: Cell, way: Direction) -> Bool {
  from = cell.behind(way) else return false
  park.heading(from) == way or park.plot.is_gate_or_platform(from) or is_ford(park, from)
}

fn is_left(park: Park, cell: Cell, way: Direction) -> Bool {
  to = cell.step(way) else return false
  park.heading(cell) == way
    or park.plot.is_gate_or_platform(to)
    or is_ford(park, to)
    or (headings.starts_stroke(park, to) and park.points_to(to) != cell)
}

// Whether this is water that a stroke may have run through. That only shows on the banks: two of
// its own are paved, or a stroke breaks off or starts on one.
fn is_ford(park: Park, cell: Cell) -> Bool {
  if not is_undrawn_water(park, cell) { return false }
  paved_banks =
    cell.neighbors().count(it => park.paving(it) is not none or park.plot.is_gate_or_platform(it))
  if paved_banks >= 2 { return true }

  park.pieces.any(
    (bank, piece) => (piece is :paving(_, none) or headings.starts_stroke(park, bank))
      and bank.neighbors().any(it => park.plot.terrain(it) == :water)
  )
}
