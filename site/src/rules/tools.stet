// What each of the player's tools does to a park.
import ./crossings
import ./grid { Cell }
import ./line { Line }
import ./park { Park, Paving, Post, Refusal }
import ./railings
import ./roofing
import ./spectacle { Spectacle }

pub type Tool = look | pave(Paving) | hedge | lamp | placard | spectacle(Spectacle) | erase

// One press and drag of a tool. Each cell of the trail touches the one before.
pub data Stroke { tool: Tool, trail: List<Cell> }

pub fn Stroke.new(tool: Tool, start: Cell) -> Stroke { Stroke { tool, trail: [start] } }

// Backing up takes paving up again, so that a wobble is easy to mend.
pub fn Stroke.drag_to(edit self, goal: Cell) {
  for cell in (@trail.last() else goal).walk_to(goal) {
    if @tool is :pave(_) and @trail.get(@trail.size - 2) == cell {
      @trail.pop()
    } else {
      @trail.push(cell)
    }
  }
}

// The park that the stroke makes, and why any of it wasn't built.
pub fn Stroke.applied_to(self, park: Park) -> (Park, List<Refusal>) {
  // Roofing or raising a finished line never closes the park. Nor does it leave out any of the
  // line, and guests walk the same cells in the same order, unless a bridge takes in loose paving.
  // Only a bridge where the drawn strokes cross may change the route more than that, and not if the
  // line already runs as it was drawn.
  claim if railings.join(park) returns before and railings.join(result.0) returns after {
    is_roofing = @tool is :pave(:tunnel | :bridge)
      and before.reaches_ride()
      and every cell in @trail { before.cells().has(cell) }
    takes_in_paving = @tool == :pave(:bridge)
      and any cell in before.spare_cells() { after.cells().has(cell) }
    bridges_crossing = @tool == :pave(:bridge)
      and not crossings.runs_as_drawn(before)
      and any cell in @trail { crossings.needs_bridge(park, cell) }
    keeps_route = (after.cells() == before.cells() or takes_in_paving)
      and every cell in before.cells() { after.cells().has(cell) }
    if is_roofing { after.reaches_ride() and (keeps_route or bridges_crossing) }
  }

  // An Erase that leaves the line's own paving alone never shortens a finished line.
  claim if railings.join(park) returns before and railings.join(result.0) returns after {
    is_tidying = @tool == :erase
      and before.reaches_ride()
      and every cell in @trail { park.paving(cell) is none or not before.cells().has(cell) }
    if is_tidying {
      after.reaches_ride() and after.spots.size >= before.spots.size
    }
  }

  if @tool is :pave(kind) and kind != :path {
    line = railings.join(park)
    cells = line.cells()
    if line.reaches_ride() and @trail.all(cell => cells.has(cell)) {
      if kind == :bridge
          and not crossings.runs_as_drawn(line)
          and @trail.any(cell => crossings.needs_bridge(park, cell)) {
        // If this would close the park, the drag has to keep the line, as any other does.
        (bridged, refusals) = @over_crossings(park)
        if railings.join(bridged).reaches_ride() { return (bridged, refusals) }
      }

      return @roofed(line, kind)
    }
  }

  if @tool == :erase {
    line = railings.join(park)
    cells = line.cells()
    if line.reaches_ride()
        and @trail.all(cell => park.paving(cell) is none or not cells.has(cell)) {
      return @tidied(line)
    }
  }

  // Path from the gate to the platform is drawn afresh, which puts a misread line right.
  var start = copy park
  if @tool == :pave(:path)
      and @trail.first() == park.plot.gate
      and @trail.last() == park.plot.platform {
    for cell in @trail { start.turn(cell, none) }
  }

  @swept(start, (edit built, i) => apply(edit built, @tool, @trail[i], from: @trail.get(i - 1)))
}

// Bridges the drawn crossings on the trail, and then raises the rest of it on the line that they
// make.
fn Stroke.over_crossings(self, park: Park) -> (Park, List<Refusal>) {
  var bridged = copy park
  for cell in @trail.filter(cell => crossings.needs_bridge(park, cell)) {
    // One that's too dear is reported along with the rest of the stroke.
    bridged.put(cell, :paving(:bridge, park.heading(cell))) catch _ { continue }
  }

  line = railings.join(bridged)
  if not grid.all_cells.any(cell => crossings.needs_bridge(bridged, cell)) {
    return @roofed(line, :bridge)
  }

  // Turning tiles to keep this line would wipe out the strokes that the other crossings need.
  @swept(bridged, (edit built, i) => roofing.put(edit built, line, :bridge, @trail[i]))
}

// A tunnel or a bridge that stays on a finished line covers it, and doesn't steer it.
fn Stroke.roofed(self, line: Line, kind: Paving) -> (Park, List<Refusal>) {
  claim identical(result.0, line.park) or roofing.is_kept(line, kind, railings.join(result.0))

  (whole, refusals) =
    @swept(line.park, (edit built, i) => roofing.put(edit built, line, kind, @trail[i]))
  if roofing.keeping(line, kind, whole) is some(kept) { return (kept, refusals) }

  // Asking the railings about each cell is slow, so it's only done when one is at fault.
  @swept(line.park, (edit built, i) => {
    var tried = copy built
    roofing.put(edit tried, line, kind, @trail[i])
    if tried != built {
      built = roofing.keeping(line, kind, tried) else fail Refusal.reroutes_line
    }
  })
}

// Erases beside a finished line. The railings can read what's left in another way, and if that
// would be shorter, the line has to be kept.
fn Stroke.tidied(self, line: Line) -> (Park, List<Refusal>) {
  claim identical(result.0, line.park)
    or if railings.join(result.0) returns after {
      after.reaches_ride() and after.spots.size >= line.spots.size
    }

  (erased, refusals) = @swept(line.park, (edit built, i) => erase(edit built, @trail[i]))
  if erased == line.park { return (line.park, refusals) }
  after = railings.join(erased)
  if after.reaches_ride() and after.spots.size >= line.spots.size { return (erased, refusals) }

  // Keeping it turns tiles, which would wipe out the strokes that a crossing needs.
  if not crossings.awaits_bridge(erased) and roofing.keeping(line, :path, erased) is some(kept) {
    return (kept, refusals)
  }

  (line.park, [:shortens_line])
}

// Calls `build` at each position on the trail, and carries on past a cell that refuses it. It says
// if any would have rerouted the line, and gives the last of the other refusals. If that's for the
// price, it says how many more coins the whole stroke needed.
fn Stroke.swept(
  self,
  park: Park,
  build: fn(edit Park, Int) fails Refusal,
) -> (Park, List<Refusal>) {
  var built = copy park, refusals = List<Refusal>(), last: Refusal? = none
  var unpaid = Map<Cell, Int>(), most_short = 0

  // A spectacle, a lamp or a placard is carried along, and only lands where it's let go.
  first = if @tool is (:spectacle(_) | :lamp | :placard) { @trail.size - 1 } else { 0 }
  for i in first..@trail.size {
    cell = @trail[i]
    _ = unpaid.swap_remove(cell)
    _ = build(edit built, i) catch e {
      if e == :reroutes_line { refusals = [e] } else { last = e }
      if e is :too_dear(short_by) { unpaid[cell] = short_by + built.coins_left() }
    }

    most_short = max(most_short, unpaid.values().sum() - built.coins_left())
  }

  if last is some(refusal) {
    refusals.push(if refusal is :too_dear(_) { :too_dear(most_short) } else { refusal })
  }

  (built, refusals)
}

// Uses the tool on one cell. In a drag, `from` is the cell that it has just left. If this fails
// with a Refusal, the park is as it was.
fn apply(edit park: Park, tool: Tool, cell: Cell, from: Cell? = none) {
  match tool {
    :look => {}
    :pave(kind) => pave(edit park, kind, cell, from)
    :hedge => park.put(cell, :hedge)
    :lamp => plant(edit park, :lamp, cell)
    :placard => plant(edit park, :placard, cell)
    :spectacle(spectacle) => move_spectacle(edit park, spectacle, cell)
    :erase => erase(edit park, cell)
  }
}

fn pave(edit park: Park, kind: Paving, cell: Cell, from: Cell?) {
  // A drag may run on to the gate or the platform, which are paved already.
  if park.plot.terrain(cell) is not (:gate | :platform) {
    // Plain path can be drawn through a tunnel or over a bridge without knocking it down.
    laid = if kind == :path { park.paving(cell) else :path } else { kind }
    park.put(cell, :paving(laid, park.heading(cell)))
  }

  if from is some(previous) { point(edit park, previous, cell) }
}

// Two cells never point at each other, so going back over a stretch leaves it as it was drawn.
fn point(edit park: Park, from: Cell, to: Cell) {
  kind = park.paving(from) else return
  heading = from.direction_to(to) else return
  if park.heading(to) != to.direction_to(from) { park.put(from, :paving(kind, heading)) }
}

fn plant(edit park: Park, post: Post, cell: Cell) {
  spec is_empty_grass = (old park).plot.terrain(cell) == :grass and not (old park).pieces.has(cell)
  claim succeeds
    == (is_empty_grass and (old park).coins_left() >= if post == :lamp { 3 } else { 4 })
  claim if fails { identical(park, old park) } else { park.pieces.get(cell) == post }

  // It never knocks anything down.
  claim every other, piece in (old park).pieces { park.pieces.get(other) == piece }

  if park.plot.terrain(cell) != :grass or park.pieces.has(cell) {
    fail Refusal.not_empty_grass(post)
  }

  park.put(cell, post)
}

fn move_spectacle(edit park: Park, spectacle: Spectacle, cell: Cell) {
  // A move that's refused doesn't lose the spectacle.
  claim if fails { identical(park, old park) } else { park.find(spectacle) == cell }

  var moved = copy park
  if park.find(spectacle) is some(old_cell) { moved.clear(old_cell) }
  moved.put(cell, :spectacle(spectacle))
  park = moved
}

// Taking down a tunnel or a bridge leaves path, so that the line isn't broken.
fn erase(edit park: Park, cell: Cell) {
  if park.paving(cell) is some(:tunnel | :bridge) and park.plot.terrain(cell) == :grass {
    park.put(cell, :paving(:path, park.heading(cell)))
  } else {
    park.clear(cell)
  }
}
