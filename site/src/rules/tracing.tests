import random
import ./helpers { park_of }
import ./park { Paving, Plot }
import ./railings
import ./tools { Stroke }

// Small plots are cramped, so the line often runs beside the gate, the platform and itself.
fn some_area(edit rng: random.Rng) -> Set<Cell> {
  (width, height) = (rng.between(3, grid.columns), rng.between(3, grid.rows))
  Set.of(grid.all_cells.filter(cell => cell.x < width and cell.y < height))
}

fn cells_beside(cell: Cell, area: Set<Cell>) -> List<Cell> {
  Direction.all.filter_map(way => cell.step(way)).filter(next => area.has(next))
}

// A winding way between two cells of the area, which never meets itself.
fn wander(edit rng: random.Rng, area: Set<Cell>) -> List<Cell> {
  ends = rng.sample(grid.all_cells.filter(cell => area.has(cell)), 2)
  var trail: List<Cell> = [ends[0]], tried = Set.of(trail)
  while trail.last() is some(here) and here != ends[1] {
    if rng.choice(cells_beside(here, area).filter(cell => not tried.has(cell))) is some(next) {
      trail.push(next)
      tried.add(next)
    } else {
      trail.pop()
    }
  }

  trail
}

// A bare park with its gate and platform at the ends of the trail.
fn park_for(trail: [Cell]) -> Park {
  Park(Plot { gate: trail[0], platform: trail[trail.size - 1], features: Map(), budget: 1000 })
}

fn paved(park: Park, kind: Paving, trail: [Cell]) -> Park {
  var stroke = Stroke(:pave(kind), trail[0])
  for cell in trail[1..] { stroke.drag_to(cell) }
  stroke.applied_to(park).0
}

fn cells_of(park: Park) -> List<Cell> { railings.join(park).spots.map(spot => spot.cell) }

fn drawn(trail: [Cell], is_backward: Bool) -> List<Cell> {
  if is_backward { trail.reversed() } else { trail }
}

test "the line follows strokes of any paving that each start where the last one ended" (
  seed: u32,
  is_backward: Bool,
) {
  var rng = random.stream(seed, each(0..5))
  trail = wander(edit rng, some_area(edit rng))
  way = drawn(trail, is_backward)
  var park = park_for(trail), from = 0
  while from < way.size - 1 {
    to = min(from + rng.between(1, 12), way.size - 1)
    park = paved(park, Paving.all[rng.below(3)], way[from..to + 1])
    from = to
  }

  expect cells_of(park) == trail
}

test "the line follows a stroke that only runs from beside the gate to beside the platform" (
  seed: u32,
  is_backward: Bool,
) {
  var rng = random.stream(seed, each(0..5))
  trail = wander(edit rng, some_area(edit rng))
  if trail.size == 2 { return }
  way = drawn(trail[1..trail.size - 1], is_backward)
  cells = cells_of(paved(park_for(trail), :path, way))

  // If each end is beside both the gate and the platform, nothing says which way was meant.
  expect cells.first() == trail.first() and cells.last() == trail.last()
  expect cells[1..cells.size - 1] == way or cells[1..cells.size - 1] == way.reversed()
}

fn xy(drawing: Str) -> Text {
  cells_of(park_of(drawing)).map(cell => "{cell.x}{cell.y}").join(" ")
}

test "a stroke from the ride that stops beside the gate is joined at its end, not its middle" {
  expect xy("v<<\nvG^\nv+^P\n>^") == "11 12 13 03 02 01 00 10 20 21 22 32"
}

test "a stroke with both ends beside the gate is joined at the one that uses all of it" {
  expect xy(">>>>v\n^<P.v\n.^<G+") == "32 42 41 40 30 20 10 00 01 11 12 22 21"
}
