// The line that guests wait in, which is always one unbranched path from the gate.
import ./grid { Cell }
import ./park { Park }

// A bridge's cell has two spots, one on its deck and one beneath, so the line can cross itself.
pub type Level = ground | tunnel | deck | beneath
pub data Spot { cell: Cell, level: Level }

pub fn is_walkable(park: Park, spot: Spot) -> Bool {
  paving = park.paving(spot.cell)
  match spot.level {
    :ground => paving == :path or park.plot.is_gate_or_platform(spot.cell)
    :tunnel => paving == :tunnel
    :deck => paving == :bridge
    :beneath => paving == :bridge and park.plot.terrain(spot.cell) == :grass
  }
}

// The way beneath a bridge has to come straight out again, or it would run into the ramp.
table can_join(a: Level, b: Level) -> Bool {
  :beneath | :deck or :beneath => false
  :deck    | :beneath          => false
  _        | _                 => true
}

pub fn Spot.leads_to(self, next: Spot) -> Bool {
  @cell.touches(next.cell) and can_join(@level, next.level)
}

pub fn gate_of(park: Park) -> Spot { Spot { cell: park.plot.gate, level: :ground } }

pub fn platform_of(park: Park) -> Spot { Spot { cell: park.plot.platform, level: :ground } }

// A Line keeps the park that it runs through, so the two can't disagree.
pub type Line { pub readonly park: Park, pub readonly spots: List<Spot> }
  claim @spots.first() == gate_of(@park)
  claim every spot in @spots { is_walkable(@park, spot) }
  claim every i in 1..@spots.size { @spots[i - 1].leads_to(@spots[i]) }
  // It never comes back to a spot, so it has no loop and no fork.
  claim every later in 0..@spots.size {
    every earlier in 0..later { @spots[earlier] != @spots[later] }
  }
  claim every i in 2..@spots.size { @spots[i - 2].cell != @spots[i].cell }

// What a player would see of any line, said without the helpers that the claims above share with
// the code.
pub proof fn is_one_paved_path(line: Line) {
  spec (park, spots) = (line.park, line.spots)
  claim spots[0].cell == park.plot.gate
  claim every spot in spots {
    spot.cell == park.plot.gate
      or spot.cell == park.plot.platform
      or park.pieces.get(spot.cell) is some(:paving(_, _))
  }

  // Each step goes one cell along a row or a column.
  claim every i in 1..spots.size {
    (spots[i].cell.x - spots[i - 1].cell.x, spots[i].cell.y - spots[i - 1].cell.y) is ((1, 0)
      | (-1, 0)
      | (0, 1)
      | (0, -1))
  }

  // It only meets itself at a bridge, once on top and once beneath.
  claim every later in 0..spots.size {
    every earlier in 0..later {
      if spots[earlier].cell == spots[later].cell {
        park.pieces.get(spots[later].cell) is some(:paving(:bridge, _))
          and (spots[earlier].level, spots[later].level) is ((:deck, :beneath) | (:beneath, :deck))
      }
    }
  }

  // Guests are under a roof just where there's a tunnel, and only look down from a bridge.
  claim every spot in spots {
    (spot.level == :tunnel) == (park.pieces.get(spot.cell) is some(:paving(:tunnel, _)))
      and if spot.level == :deck { park.pieces.get(spot.cell) is some(:paving(:bridge, _)) }
  }
}

pub fn Line.new(take park: Park) -> Line {
  spots: List<Spot> = [gate_of(park)]
  Line { park, spots }
}

// Returns false, and changes nothing, if the line can't go on to that spot.
pub fn Line.extend(edit self, spot: Spot) -> Bool {
  claim @spots == if result { old @spots + [spot] } else { old @spots }
  claim identical(@park, old @park)

  // It can always go on to a paved cell next door that it hasn't been in, unless that's a step into
  // or out of the way beneath a bridge.
  spec end = (old @spots)[old @spots.size - 1]
  spec is_new = every used in old @spots { used.cell != spot.cell }
  claim if is_walkable(@park, spot) and end.cell.touches(spot.cell) and is_new {
    result or end.level == :beneath or spot.level == :beneath
  }

  if not is_walkable(@park, spot) or not @end().leads_to(spot) { return false }
  if @spots.has(spot) or doubles_back(@spots, spot) { return false }
  @spots.push(spot)
  true
}

// Stepping off a bridge and straight back under it would use one piece of path both ways.
pub fn doubles_back(route: [Spot], next: Spot) -> Bool {
  route.size >= 2 and route[route.size - 2].cell == next.cell
}

pub fn Line.cells(self) -> List<Cell> { @spots.map(spot => spot.cell) }

pub fn Line.end(self) -> Spot { @spots[@spots.size - 1] }

pub fn Line.reaches_ride(self) -> Bool {
  claim result == (@spots.last()?.cell == @park.plot.platform)

  @end() == platform_of(@park)
}

// Paving lies loose if the line doesn't use it.
pub fn Line.loose_cells(self) -> List<Cell> {
  used = Set.of(@cells())
  grid.all_cells.filter(cell => @park.paving(cell) is not none and not used.has(cell))
}
