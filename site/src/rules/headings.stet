// The words for reading the player's strokes back from a park, and a map of the files that do it.
//
// A park doesn't remember its strokes. All that's left of them is each tile's heading: the tile
// *points to* the cell that the last stroke left it for (`Park.points_to`). A stroke *starts* on a
// tile that nothing points to, and *ends* on one that points nowhere. The gate and the platform
// have no heading (`Plot.is_gate_or_platform`), and a crossing only has that of the later stroke.
//
// Three files work out the line, each calling the next:
//
// - railings.stet gives the line, from `join`. It takes the traced line if that leaves no paving
//   loose. Otherwise it searches too, takes the longer of the two, and adds detours.
// - tracing.stet follows the headings between the gate and the platform, in each of mending's
//   guesses, and picks the trail that best explains the paving.
// - mending.stet guesses how strokes with breaks in them were meant to run.
//
// Those only let the line cross itself where there's a bridge. The fourth file, crossings.stet,
// finds the crossings that have none yet. It has no say in the line, and tells the tools when to
// let a bridge change the route, and when turning tiles would wipe out a crossing.
import ./grid { Cell }
import ./park { Park }

pub fn tiles_pointing_to(park: Park, cell: Cell) -> List<Cell> {
  cell.neighbors().filter(from => park.points_to(from) == cell)
}

pub fn starts_stroke(park: Park, cell: Cell) -> Bool {
  park.paving(cell) is not none and tiles_pointing_to(park, cell).is_empty()
}

pub fn stroke_ends(park: Park) -> List<Cell> {
  grid.all_cells.filter(cell => park.paving(cell) is not none and park.heading(cell) is none)
}
