// What each of the player's tools does to a park.
import ./grid { Cell }
import ./park { Park, Paving, Refusal }
import ./railings
import ./spectacle { Spectacle }

pub type Tool = look | pave(Paving) | hedge | spectacle(Spectacle) | erase

// One press and drag of a tool. Each cell of the trail touches the one before.
pub data Stroke { tool: Tool, trail: List<Cell> }

pub fn Stroke.new(tool: Tool, start: Cell) -> Stroke { Stroke { tool, trail: [start] } }

// Backing up takes paving up again, so that a wobble is easy to mend.
pub fn Stroke.drag_to(edit self, goal: Cell) {
  for cell in (@trail.last() else goal).walk_to(goal) {
    if @tool is :pave(_) and @trail.get(@trail.size - 2) == cell {
      @trail.pop()
    } else {
      @trail.push(cell)
    }
  }
}

// A stroke carries on past a cell that refuses it, and gives the last refusal. If that's for the
// price, it says how many more coins the whole stroke needed.
pub fn Stroke.applied_to(self, park: Park) -> (Park, Refusal?) {
  spec before = railings.join(park)
  spec after = railings.join(result.0)
  spec is_roofing = @tool is :pave(:tunnel | :bridge)
    and before.reaches_ride()
    and every cell in @trail { before.cells().has(cell) }

  // Roofing or raising a finished line never closes the park, or leaves out any of the line.
  claim if is_roofing {
    after.reaches_ride() and every cell in before.cells() { after.cells().has(cell) }
  }

  // Guests walk the same cells in the same order, unless a bridge takes in loose paving.
  claim if is_roofing and after.cells() != before.cells() {
    @tool == :pave(:bridge) and any cell in before.spare_cells() { after.cells().has(cell) }
  }

  var built = copy park, refusal: Refusal? = none
  var unpaid = Map<Cell, Int>(), most_short = 0

  // Path from the gate to the platform is drawn afresh, which puts a misread line right.
  if @tool == :pave(:path)
      and @trail.first() == park.plot.gate
      and @trail.last() == park.plot.platform {
    for cell in @trail { built.turn(cell, none) }
  }

  // A spectacle is carried along, and only lands where it's let go.
  first = if @tool is :spectacle(_) { @trail.size - 1 } else { 0 }
  for i in first..@trail.size {
    cell = @trail[i]
    _ = unpaid.swap_remove(cell)
    _ = apply(edit built, @tool, cell, from: @trail.get(i - 1)) catch e {
      refusal = e
      if e is :too_dear(short_by) { unpaid[cell] = short_by + built.coins_left() }
    }

    most_short = max(most_short, unpaid.values().sum() - built.coins_left())
  }

  (built, if refusal is some(:too_dear(_)) { :too_dear(most_short) } else { refusal })
}

// Uses the tool on one cell. In a drag, `from` is the cell that it has just left. If this fails
// with a Refusal, the park is as it was.
fn apply(edit park: Park, tool: Tool, cell: Cell, from: Cell? = none) {
  match tool {
    :look => {}
    :pave(kind) => pave(edit park, kind, cell, from)
    :hedge => park.put(cell, :hedge)
    :spectacle(spectacle) => move_spectacle(edit park, spectacle, cell)
    :erase => erase(edit park, cell)
  }
}

fn pave(edit park: Park, kind: Paving, cell: Cell, from: Cell?) {
  // A drag may run on to the gate or the platform, which are paved already.
  if park.plot.terrain(cell) is not (:gate | :platform) {
    // Plain path can be drawn through a tunnel or over a bridge without knocking it down.
    laid = if kind == :path { park.paving(cell) else :path } else { kind }
    park.put(cell, :paving(laid, park.heading(cell)))
  }

  if from is some(previous) { point(edit park, previous, cell) }
}

// Two cells never point at each other, so going back over a stretch leaves it as it was drawn.
fn point(edit park: Park, from: Cell, to: Cell) {
  kind = park.paving(from) else return
  heading = from.direction_to(to) else return
  if park.heading(to) != to.direction_to(from) { park.put(from, :paving(kind, heading)) }
}

fn move_spectacle(edit park: Park, spectacle: Spectacle, cell: Cell) {
  // A move that's refused doesn't lose the spectacle.
  claim if fails { identical(park, old park) } else { park.find(spectacle) == cell }

  var moved = copy park
  if park.find(spectacle) is some(old_cell) { moved.clear(old_cell) }
  moved.put(cell, :spectacle(spectacle))
  park = moved
}

// Taking down a tunnel or a bridge leaves path, so that the line isn't broken.
fn erase(edit park: Park, cell: Cell) {
  if park.paving(cell) is some(:tunnel | :bridge) and park.plot.terrain(cell) == :grass {
    park.put(cell, :paving(:path, park.heading(cell)))
  } else {
    park.clear(cell)
  }
}
