// Puts tunnels and bridges on a finished line, and keeps that line, as it does for Erase too.
//
// A park holds only its tiles, and the railings can read the same headings in another way once a
// bridge comes or goes. So this asks them what line they'd make, before it accepts a park.
import ./grid { Cell }
import ./line { Line }
import ./park { Park, Paving, Refusal }
import ./railings

// The tile keeps its heading. If this fails with a Refusal, the park is as it was.
pub fn put(edit park: Park, line: Line, kind: Paving, cell: Cell) {
  if park.plot.terrain(cell) is (:gate | :platform) { return }
  cells = line.cells()
  bridges =
    cells.filter(it => if it == cell { kind == :bridge } else { park.paving(it) == :bridge })
  if not can_cross(cells, bridges) { fail Refusal.reroutes_line }
  park.put(cell, :paving(kind, park.heading(cell)))
}

// Each crossing needs a bridge, and the way beneath that can't lead to or from another.
fn can_cross(cells: [Cell], bridges: [Cell]) -> Bool {
  var passes = Map<Cell, List<Int>>()
  for i, cell in cells { passes.get_or_insert(cell, []).push(i) }
  passes.all(
    (cell, steps) => steps.size == 1
      or (bridges.has(cell)
        and steps.any(i => not bridges.has(cells[i - 1]) and not bridges.has(cells[i + 1])))
  )
}

// The park that's been built, with the line's tiles turned along it if the railings need that. It's
// none if they'd still reroute the line.
pub fn keeping(line: Line, kind: Paving, built: Park) -> Park? {
  claim if result is some(kept) { is_kept(line, kind, railings.join(kept)) }

  if is_kept(line, kind, railings.join(built)) { return built }
  for way in [line.cells(), line.cells().reversed()] {
    // A crossing can only point along one of its two passes, so each has a turn at being the last.
    steps = List.filled_by(way.size - 1, i => (way[i], way[i + 1]))
    for order in [steps, steps.reversed()] {
      var turned = copy built
      for (from, to) in order { turned.turn(from, from.direction_to(to)) }
      if is_kept(line, kind, railings.join(turned)) { return turned }
    }
  }

  none
}

// Whether the line is as it was, or has only been changed by a bridge that takes in loose paving.
pub fn is_kept(before: Line, kind: Paving, after: Line) -> Bool {
  claim if result {
    after.reaches_ride() and every cell in before.cells() { after.cells().has(cell) }
  }

  claim if result and after.cells() != before.cells() {
    kind == :bridge and any cell in before.spare_cells() { after.cells().has(cell) }
  }

  (was, now) = (before.cells(), after.cells())
  if not after.reaches_ride() or not was.all(cell => now.has(cell)) { return false }
  if now == was { return true }
  if kind != :bridge or not before.spare_cells().any(cell => now.has(cell)) { return false }

  // Until a loop has its bridge, the line may borrow some of it, and run through that backward.
  is_in_order(was, now)
    or now.any(cell => before.park.paving(cell) != :bridge and now.count(it => it == cell) == 2)
}

// Whether the route comes to each of these cells in turn.
fn is_in_order(cells: [Cell], route: [Cell]) -> Bool {
  var met = 0
  for cell in route {
    if cells.get(met) == cell { met += 1 }
  }

  met == cells.size
}
