// What each of the player's tools does to a park.
import ./crossings
import ./grid { Cell }
import ./keeping
import ./line { Line }
import ./park { Park, Paving, Piece, Post, Refusal }
import ./railings
import ./spectacle { Spectacle }
import ./sweep

pub type Tool = look | pave(Paving) | hedge | post(Post) | spectacle(Spectacle) | erase

// The piece that this tool carries along in a drag, and only puts down where it's let go.
pub fn Tool.carried(self) -> Piece? {
  match self {
    :post(post) => :post(post)
    :spectacle(spectacle) => :spectacle(spectacle)
    :look | :pave(_) | :hedge | :erase => none
  }
}

// One press and drag of a tool. Each cell of the trail touches the one before.
pub data Stroke { tool: Tool, trail: List<Cell> }

pub fn Stroke.new(tool: Tool, start: Cell) -> Stroke { Stroke { tool, trail: [start] } }

// Backing up takes paving up again, so that a wobble is easy to mend.
pub fn Stroke.drag_to(edit self, goal: Cell) {
  for cell in (@trail.last() else goal).walk_to(goal) {
    if @tool is :pave(_) and @trail.get(@trail.size - 2) == cell {
      @trail.pop()
    } else {
      @trail.push(cell)
    }
  }
}

// The kinds of stroke. One that fits several is of the first kind here that it fits. The first
// three hold the finished line that they have to look after, which is keeping.stet's job.
type Kind =
  // Bridge that stays on the line, and goes over a drawn crossing that has no bridge yet. A line
  // that already runs as it was drawn has no such crossing.
  | bridging_crossings(Line)
  // Any other Tunnel or Bridge that stays on the line.
  | roofing(Line, Paving)
  // Erase that leaves the line's own paving alone.
  | tidying(Line)
  // Path from the gate to the platform. It's drawn afresh, which puts a misread line right.
  | redrawing
  // A spectacle or a post, which only lands where it's let go.
  | carrying
  // Anything else, which just uses the tool on each cell in turn.
  | plain

fn Stroke.kind(self, park: Park) -> Kind {
  match @tool {
    :pave(:path) => if @trail.first() == park.plot.gate and @trail.last() == park.plot.platform {
      :redrawing
    } else {
      :plain
    }
    :pave(paving) => {
      line = railings.join(park)
      cells = line.cells()
      if not line.reaches_ride() or not @trail.all(cell => cells.has(cell)) { return :plain }
      is_over_crossing = paving == :bridge
        and not crossings.runs_as_drawn(line)
        and @trail.any(cell => crossings.is_unbridged_crossing(park, cell))
      if is_over_crossing { :bridging_crossings(line) } else { :roofing(line, paving) }
    }
    :erase => {
      line = railings.join(park)
      cells = line.cells()
      is_off_line = @trail.all(cell => park.paving(cell) is none or not cells.has(cell))
      if line.reaches_ride() and is_off_line { :tidying(line) } else { :plain }
    }
    else => if @tool.carried() is none { :plain } else { :carrying }
  }
}

// The park that the stroke makes, and why any of it wasn't built.
pub fn Stroke.applied_to(self, park: Park) -> (Park, List<Refusal>) {
  // Roofing or raising a finished line never closes the park. Nor does it leave out any of the
  // line, and guests walk the same cells in the same order, unless a bridge takes in loose paving.
  // Only a bridge where the drawn strokes cross may change the route more than that, and not if the
  // line already runs as it was drawn.
  claim if railings.join(park) returns before and railings.join(result.0) returns after {
    is_roofing = @tool is :pave(:tunnel | :bridge)
      and before.reaches_ride()
      and every cell in @trail { before.cells().has(cell) }
    takes_in_paving = @tool == :pave(:bridge)
      and any cell in before.loose_cells() { after.cells().has(cell) }
    bridges_crossing = @tool == :pave(:bridge)
      and not crossings.runs_as_drawn(before)
      and any cell in @trail { crossings.is_unbridged_crossing(park, cell) }
    keeps_route = (after.cells() == before.cells() or takes_in_paving)
      and every cell in before.cells() { after.cells().has(cell) }
    if is_roofing { after.reaches_ride() and (keeps_route or bridges_crossing) }
  }

  // An Erase that leaves the line's own paving alone never shortens a finished line.
  claim if railings.join(park) returns before and railings.join(result.0) returns after {
    is_tidying = @tool == :erase
      and before.reaches_ride()
      and every cell in @trail { park.paving(cell) is none or not before.cells().has(cell) }
    if is_tidying {
      after.reaches_ride() and after.spots.size >= before.spots.size
    }
  }

  match @kind(park) {
    :bridging_crossings(line) => keeping.bridge_crossings(line, @trail)
    :roofing(line, paving) => keeping.roof(line, paving, @trail)
    :tidying(line) => {
      (erased, refusals) = apply_along(park, :erase, @trail)
      kept = keeping.after_erasing(line, erased) else return (park, [:shortens_line])
      (kept, refusals)
    }
    :redrawing => {
      var undrawn = copy park
      for cell in @trail { undrawn.turn(cell, none) }
      apply_along(undrawn, @tool, @trail)
    }
    :carrying => apply_along(park, @tool, @trail[@trail.size - 1..])
    :plain => apply_along(park, @tool, @trail)
  }
}

fn apply_along(park: Park, tool: Tool, trail: [Cell]) -> (Park, List<Refusal>) {
  sweep.along(
    trail,
    park,
    (edit built, i) => apply(edit built, tool, trail[i], from: trail.get(i - 1)),
  )
}

// Uses the tool on one cell. In a drag, `from` is the cell that it has just left. If this fails
// with a Refusal, the park is as it was.
fn apply(edit park: Park, tool: Tool, cell: Cell, from: Cell? = none) {
  match tool {
    :look => {}
    :pave(kind) => pave(edit park, kind, cell, from)
    :hedge => park.put(cell, :hedge)
    :post(post) => plant(edit park, post, cell)
    :spectacle(spectacle) => move_spectacle(edit park, spectacle, cell)
    :erase => erase(edit park, cell)
  }
}

fn pave(edit park: Park, kind: Paving, cell: Cell, from: Cell?) {
  // A drag may run on to the gate or the platform, which are paved already.
  if not park.plot.is_gate_or_platform(cell) {
    // Plain path can be drawn through a tunnel or over a bridge without knocking it down.
    laid = if kind == :path { park.paving(cell) else :path } else { kind }
    park.put(cell, :paving(laid, park.heading(cell)))
  }

  if from is some(previous) { point(edit park, previous, cell) }
}

// Two cells never point to each other, so going back over a stretch leaves it as it was drawn.
fn point(edit park: Park, from: Cell, to: Cell) {
  kind = park.paving(from) else return
  heading = from.direction_to(to) else return
  if park.points_to(to) != from { park.put(from, :paving(kind, heading)) }
}

fn plant(edit park: Park, post: Post, cell: Cell) {
  spec is_empty_grass = (old park).plot.terrain(cell) == :grass and not (old park).pieces.has(cell)
  claim succeeds
    == (is_empty_grass and (old park).coins_left() >= if post == :lamp { 3 } else { 4 })
  claim if fails { identical(park, old park) } else { park.pieces.get(cell) == :post(post) }

  // It never knocks anything down.
  claim every other, piece in (old park).pieces { park.pieces.get(other) == piece }

  if park.plot.terrain(cell) != :grass or park.pieces.has(cell) {
    fail Refusal.not_empty_grass(post)
  }

  park.put(cell, :post(post))
}

fn move_spectacle(edit park: Park, spectacle: Spectacle, cell: Cell) {
  // A move that's refused doesn't lose the spectacle.
  claim if fails { identical(park, old park) } else { park.find(spectacle) == cell }

  var moved = copy park
  if park.find(spectacle) is some(old_cell) { moved.clear(old_cell) }
  moved.put(cell, :spectacle(spectacle))
  park = moved
}

// Taking down a tunnel or a bridge leaves path, so that the line isn't broken.
fn erase(edit park: Park, cell: Cell) {
  if park.paving(cell) is some(:tunnel | :bridge) and park.plot.terrain(cell) == :grass {
    park.put(cell, :paving(:path, park.heading(cell)))
  } else {
    park.clear(cell)
  }
}
