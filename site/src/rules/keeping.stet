// Keeps a finished line while the player roofs it, raises it or erases beside it.
//
// A park holds only its tiles, and the railings can read the same headings in another way once a
// bridge or some loose paving comes or goes. So this asks them what line they'd make, before it
// accepts a park.
import ./crossings
import ./grid { Cell }
import ./line { Line }
import ./park { Park, Paving, Refusal }
import ./railings
import ./sweep

// How far a line may change, and still count as kept. Only a new bridge gets any leeway, since it
// can open a way to paving that lay loose.
type Leeway = same_route | may_take_in_paving

table leeway_for(kind: Paving) -> Leeway {
  :bridge          => :may_take_in_paving
  :tunnel or :path => :same_route
}

// Covers the trail, which stays on the line, with tunnel or bridge. That doesn't steer the line.
pub fn roof(line: Line, kind: Paving, trail: [Cell]) -> (Park, List<Refusal>) {
  claim identical(result.0, line.park) or is_kept(line, leeway_for(kind), railings.join(result.0))

  (whole, refusals) =
    sweep.along(trail, line.park, (edit built, i) => cover(edit built, line, kind, trail[i]))
  if turned_to_keep(line, leeway_for(kind), whole) is some(kept) { return (kept, refusals) }

  // Asking the railings about each cell is slow, so it's only done when one is at fault.
  sweep.along(trail, line.park, (edit built, i) => {
    var tried = copy built
    cover(edit tried, line, kind, trail[i])
    if tried != built {
      built = turned_to_keep(line, leeway_for(kind), tried) else fail Refusal.reroutes_line
    }
  })
}

// Bridges the trail, which stays on the line and goes over a drawn crossing. That may change the
// route, but if it would close the park, the drag has to keep the line, as any other does.
pub fn bridge_crossings(line: Line, trail: [Cell]) -> (Park, List<Refusal>) {
  (bridged, refusals) = bridge_crossings_first(line.park, trail)
  if railings.join(bridged).reaches_ride() {
    (bridged, refusals)
  } else {
    roof(line, :bridge, trail)
  }
}

// Bridges the drawn crossings on the trail, and then raises the rest of it on the line that they
// make.
fn bridge_crossings_first(park: Park, trail: [Cell]) -> (Park, List<Refusal>) {
  var bridged = copy park
  for cell in trail.filter(cell => crossings.is_unbridged_crossing(park, cell)) {
    // One that's too dear is reported along with the rest of the stroke.
    bridged.put(cell, :paving(:bridge, park.heading(cell))) catch _ { continue }
  }

  line = railings.join(bridged)
  if not grid.all_cells.any(cell => crossings.is_unbridged_crossing(bridged, cell)) {
    return roof(line, :bridge, trail)
  }

  // Turning tiles to keep this line would wipe out the strokes that the other crossings need.
  sweep.along(trail, bridged, (edit built, i) => cover(edit built, line, :bridge, trail[i]))
}

// What to make of `erased`, which is the line's park after an Erase beside the line. The railings
// can read what's left in another way, and if that would be shorter, the line has to be kept. This
// is none if it can't be.
pub fn after_erasing(line: Line, erased: Park) -> Park? {
  claim if result is some(kept) {
    identical(kept, line.park)
      or if railings.join(kept) returns after {
        after.reaches_ride() and after.spots.size >= line.spots.size
      }
  }

  if erased == line.park { return line.park }
  after = railings.join(erased)
  if after.reaches_ride() and after.spots.size >= line.spots.size { return erased }

  // Keeping it turns tiles, which would wipe out the strokes that a crossing needs.
  if crossings.could_line_gain_a_crossing(erased) { return none }
  turned_to_keep(line, :same_route, erased)
}

// The tile keeps its heading. If this fails with a Refusal, the park is as it was.
fn cover(edit park: Park, line: Line, kind: Paving, cell: Cell) {
  if park.plot.is_gate_or_platform(cell) { return }
  cells = line.cells()
  bridges =
    cells.filter(it => if it == cell { kind == :bridge } else { park.paving(it) == :bridge })
  if not can_cross(cells, bridges) { fail Refusal.reroutes_line }
  park.put(cell, :paving(kind, park.heading(cell)))
}

// Each crossing needs a bridge, and the way beneath that can't lead to or from another.
fn can_cross(cells: [Cell], bridges: [Cell]) -> Bool {
  var passes = Map<Cell, List<Int>>()
  for i, cell in cells { passes.get_or_insert(cell, []).push(i) }
  passes.all(
    (cell, steps) => steps.size == 1
      or (bridges.has(cell)
        and steps.any(i => not bridges.has(cells[i - 1]) and not bridges.has(cells[i + 1])))
  )
}

// The park that's been built, with the line's tiles turned along it if the railings need that. It's
// none if they'd still reroute the line.
fn turned_to_keep(line: Line, leeway: Leeway, built: Park) -> Park? {
  claim if result is some(kept) { is_kept(line, leeway, railings.join(kept)) }

  if is_kept(line, leeway, railings.join(built)) { return built }
  for way in [line.cells(), line.cells().reversed()] {
    // A crossing can only point along one of its two passes, so each has a turn at being the last.
    steps = List.filled_by(way.size - 1, i => (way[i], way[i + 1]))
    for order in [steps, steps.reversed()] {
      var turned = copy built
      for (from, to) in order { turned.turn(from, from.direction_to(to)) }
      if is_kept(line, leeway, railings.join(turned)) { return turned }
    }
  }

  none
}

// Whether the line is as it was, or has changed no more than the leeway allows.
fn is_kept(before: Line, leeway: Leeway, after: Line) -> Bool {
  claim if result {
    after.reaches_ride() and every cell in before.cells() { after.cells().has(cell) }
  }

  claim if result and after.cells() != before.cells() {
    leeway == :may_take_in_paving and any cell in before.loose_cells() { after.cells().has(cell) }
  }

  (was, now) = (before.cells(), after.cells())
  if not after.reaches_ride() or not was.all(cell => now.has(cell)) { return false }
  if now == was { return true }
  if leeway == :same_route or not before.loose_cells().any(cell => now.has(cell)) { return false }

  // Until a loop has its bridge, the line may borrow some of it, and run through that backward.
  is_in_order(was, now)
    or now.any(cell => before.park.paving(cell) != :bridge and now.count(it => it == cell) == 2)
}

// Whether the route comes to each of these cells in turn.
fn is_in_order(cells: [Cell], route: [Cell]) -> Bool {
  var met = 0
  for cell in route {
    if cells.get(met) == cell { met += 1 }
  }

  met == cells.size
}
