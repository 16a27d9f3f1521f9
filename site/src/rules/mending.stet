// Guesses at how strokes with breaks in them were meant to run.
//
// A stroke breaks off at water, at a tile that was put back, and where a dead end is dragged out of
// it. A guess turns some tiles to carry it on. It's only traced, and is never saved.
// headings.stet says where this fits in.
import ./grid { Cell, Direction }
import ./headings
import ./park { Park }

// A patch of paving allows far more guesses than this, and is left to the railings' search.
const most_guesses = 32

// The park as it stands comes last, so that it wins a tie.
pub fn guesses(park: Park) -> List<Park> {
  joined = with_ends_joined(park)
  turned = joined.flat_map(guess => forks(guess).flat_map(fork => turns_at(guess, fork)))
  all = turned[..min(turned.size, most_guesses)] + joined
  all.filter(guess => guess != park) + [park]
}

// Each way of carrying on from all the strokes' ends at once.
fn with_ends_joined(park: Park) -> List<Park> {
  var found: List<Park> = [park]
  for end in headings.stroke_ends(park) {
    found = found.flat_map(guess => {
      turned = turns_at(guess, end)
      if turned.is_empty() { [guess] } else { turned }
    })

    if found.size > most_guesses { return [] }
  }

  found
}

// The tiles that may have forgotten the way that the line left them. Those are the ones that lead
// to a stroke's end, and the bridges.
fn forks(park: Park) -> List<Cell> {
  var found = List<Cell>()
  for end in headings.stroke_ends(park) {
    var fork = end
    while headings.tiles_pointing_to(park, fork) is [before] {
      fork = before
      found.push(fork)
    }
  }

  found + grid.all_cells.filter(cell => park.paving(cell) == :bridge and not found.has(cell))
}

// Each way of turning a tile toward the gate, the platform, the start of a stroke, or a bridge,
// which may be a crossing that another stroke runs into.
fn turns_at(park: Park, cell: Cell) -> List<Park> {
  var found = List<Park>()
  for way in Direction.all {
    next = cell.step(way) else continue
    if way == park.heading(cell) or park.points_to(next) == cell { continue }
    if park.plot.is_gate_or_platform(next)
        or headings.starts_stroke(park, next)
        or park.paving(next) == :bridge {
      var turned = copy park
      turned.turn(cell, way)
      found.push(turned)
    }
  }

  found
}
