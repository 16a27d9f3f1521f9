// Random ways across a plot, and the parks that drawing them makes.
import random
import ./grid { Cell, Direction }
import ./park { Park, Paving, Plot }
import ./railings

// Small plots are cramped, so the line often runs beside the gate, the platform and itself.
pub fn some_area(edit rng: random.Rng) -> Set<Cell> {
  (width, height) = (rng.between(3, grid.columns), rng.between(3, grid.rows))
  Set.of(grid.all_cells.filter(cell => cell.x < width and cell.y < height))
}

pub fn cells_beside(cell: Cell, area: Set<Cell>) -> List<Cell> {
  cell.neighbors().filter(next => area.has(next))
}

// A winding way between two cells of the area, which never meets itself.
pub fn wander(edit rng: random.Rng, area: Set<Cell>) -> List<Cell> {
  ends = rng.sample(grid.all_cells.filter(cell => area.has(cell)), 2)
  var trail: List<Cell> = [ends[0]], tried = Set.of(trail)
  while trail.last() is some(here) and here != ends[1] {
    if rng.choice(cells_beside(here, area).filter(cell => not tried.has(cell))) is some(next) {
      trail.push(next)
      tried.add(next)
    } else {
      trail.pop()
    }
  }

  trail
}

// A bare park with its gate and platform at the ends of the trail.
pub fn park_for(trail: [Cell]) -> Park {
  Park(Plot { gate: trail[0], platform: trail[trail.size - 1], features: Map(), budget: 1000 })
}

// The same, with water on about a fifth of its cells, though not where the trail crosses itself.
pub fn wet_park_for(edit rng: random.Rng, trail: [Cell]) -> Park {
  crossings = crossings_of(trail)
  wet = rng.sample(grid.all_cells, 30).filter(cell => not crossings.has(cell))
  Park(Plot { ..park_for(trail).plot, features: Map.of(wet, cell => (cell, :water)) })
}

pub fn cells_of(park: Park) -> List<Cell> { railings.join(park).spots.map(spot => spot.cell) }

pub fn drawn(trail: [Cell], is_backward: Bool) -> List<Cell> {
  if is_backward { trail.reversed() } else { trail }
}

pub fn crossings_of(trail: [Cell]) -> List<Cell> {
  trail.filter(cell => trail.count(other => other == cell) > 1)
}

// Each crossing goes straight over a straight stretch. Bridges may stand in a row, but not round a
// corner, since the way beneath one can't lead to another.
fn can_be_bridged(trail: [Cell]) -> Bool {
  crossings = crossings_of(trail)
  for i, cell in trail {
    if not crossings.has(cell) { continue }
    if i == 0 or trail[i - 1].direction_to(cell) != cell.direction_to(trail[i + 1]) { return false }
    beside = crossings.filter(other => other.touches(cell))
    if beside.any(other => other.x == cell.x) and beside.any(other => other.y == cell.y) {
      return false
    }
  }

  true
}

// A winding way that may cross itself.
pub fn tangle(edit rng: random.Rng, area: Set<Cell>) -> List<Cell> {
  var trail = rng.sample(grid.all_cells.filter(cell => area.has(cell)), 1)
  for _ in 0..rng.between(20, 150) {
    way = Direction.all[rng.below(4)]
    var longer = copy trail
    while longer[longer.size - 1].step(way) is some(next) and area.has(next) {
      longer.push(next)
      if not trail.has(next) { break }
    }

    is_on_new_ground = not trail.has(longer[longer.size - 1])
    if is_on_new_ground and can_be_bridged(longer) { trail = longer }
  }

  trail
}

// A winding way that may or may not cross itself, and is long enough to have a middle.
pub fn any_trail(edit rng: random.Rng) -> List<Cell>? {
  area = some_area(edit rng)
  trail = if rng.chance(0.5) { tangle(edit rng, area) } else { wander(edit rng, area) }
  if trail.size >= 4 { trail } else { none }
}

// Each of these cells gets paving that heads any way, or nowhere. Most of it is plain path.
pub fn scribbled(edit rng: random.Rng, park: Park, cells: [Cell]) -> Park {
  var built = copy park
  for cell in cells {
    if park.plot.terrain(cell) != :grass { continue }
    kind = park.paving(cell) else (Paving.all.get(rng.below(10)) else :path)
    built.put(cell, :paving(kind, Direction.all.get(rng.below(5))))
  }

  built
}

// These go straight into the park, as a save's do. The Bridge tool would keep the line that it
// found.
pub fn with_bridges(park: Park, cells: [Cell]) -> Park {
  var built = copy park
  for cell in cells { built.put(cell, :paving(:bridge, park.heading(cell))) }
  built
}
