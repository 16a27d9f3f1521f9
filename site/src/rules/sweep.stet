// Builds along a stroke's trail, and works out what the player should be told about it.
import ./grid { Cell }
import ./park { Park, Refusal }

// Calls `build` at each position on the trail, and carries on past a cell that refuses it. It says
// if any would have rerouted the line, and gives the last of the other refusals. If that's for the
// price, it says how many more coins the whole stroke needed.
pub fn along(
  trail: [Cell],
  park: Park,
  build: fn(edit Park, Int) fails Refusal,
) -> (Park, List<Refusal>) {
  var built = copy park, refusals = List<Refusal>(), last: Refusal? = none
  var unpaid = Map<Cell, Int>(), most_short = 0
  for i, cell in trail {
    _ = unpaid.swap_remove(cell)
    _ = build(edit built, i) catch e {
      if e == :reroutes_line { refusals = [e] } else { last = e }
      if e is :too_dear(short_by) { unpaid[cell] = short_by + built.coins_left() }
    }

    most_short = max(most_short, unpaid.values().sum() - built.coins_left())
  }

  if last is some(refusal) {
    refusals.push(if refusal is :too_dear(_) { :too_dear(most_short) } else { refusal })
  }

  (built, refusals)
}
