// What a guest can see from where they stand, and what's lit for them to see.
import ./grid { Cell }
import ./line { Level, Spot }
import ./park { Park, Paving, Piece }
import ./spectacle { Spectacle }

// How many cells away things can be made out.
pub const ground_range = 5
pub const bridge_range = 7

// Trees hide things from everyone. Hedges and tunnels are low enough to see over from a bridge.
fn blocks(park: Park, cell: Cell, a: Cell, b: Cell, is_from_above: Bool) -> Bool {
  if not is_between(cell, a, b) { return false }
  if park.plot.terrain(cell) == :tree { return true }
  not is_from_above and (park.pieces.get(cell) == :hedge or park.paving(cell) == :tunnel)
}

// Whether the straight line between the middles of `a` and `b` touches a third cell. Brushing a
// corner counts, so nobody peeks between two hedges that meet diagonally.
fn is_between(cell: Cell, a: Cell, b: Cell) -> Bool {
  // Along a row or a column, it's just the cells in between.
  claim if a.y == b.y {
    result == (cell.y == a.y and (a.x < cell.x < b.x or b.x < cell.x < a.x))
  }

  claim if a.x == b.x {
    result == (cell.x == a.x and (a.y < cell.y < b.y or b.y < cell.y < a.y))
  }

  (dx, dy) = (b.x - a.x, b.y - a.y)
  off_line = dx * (cell.y - a.y) - dy * (cell.x - a.x)
  cell != a
    and cell != b
    and min(a.x, b.x) <= cell.x <= max(a.x, b.x)
    and min(a.y, b.y) <= cell.y <= max(a.y, b.y)
    and 2 * off_line.abs() <= dx.abs() + dy.abs()
}

// The whole rule of light, which the code is proved to follow.
pub spec fn is_lit_at_night(park: Park, cell: Cell) -> Bool {
  is_shone_on = any source, piece in park.pieces {
    piece is (:post(:lamp) | :spectacle(:volcano)) and is_in_pool(park, source, cell)
  }

  park.plot.terrain(cell) is (:gate | :platform | :ride)
    or (is_shone_on and park.pieces.get(cell) is not some(:paving(:tunnel, _)))
}

// That's the five-by-five square without its corners, less what's hidden along the ground.
spec fn is_in_pool(park: Park, source: Cell, cell: Cell) -> Bool {
  (across, down) = ((source.x - cell.x).abs(), (source.y - cell.y).abs())
  across <= 2
    and down <= 2
    and (across, down) != (2, 2)
    and is_in_sight_by_day(
      park,
      Spot { cell: source, level: :ground },
      Spot { cell, level: :ground },
    )
}

pub fn shines(piece: Piece) -> Bool { piece is (:post(:lamp) | :spectacle(:volcano)) }

// By day every cell is lit, even a tunnel's roof.
pub fn is_lit(park: Park, cell: Cell) -> Bool {
  claim result == (park.plot.time == :day or is_lit_at_night(park, cell))

  if park.plot.time == :day or park.plot.terrain(cell) is (:gate | :platform | :ride) {
    return true
  }

  park.paving(cell) != :tunnel
    and park.pieces.any((source, piece) => shines(piece) and light_reaches(park, source, cell))
}

fn light_reaches(park: Park, source: Cell, cell: Cell) -> Bool {
  claim result == is_in_pool(park, source, cell)

  proof grid.two_cells_make_a_square_without_corners(source, cell)
  grid.is_within_two(source.distance_squared(cell)) and is_clear(park, source, cell, false)
}

// A step is dark for want of light, or for being in a tunnel, which no light reaches.
pub type Lighting = lit | unlit | tunnel

pub fn lighting_at(park: Park, spot: Spot) -> Lighting {
  if spot.level == :tunnel { return :tunnel }
  if is_lit(park, spot.cell) { :lit } else { :unlit }
}

// The whole rule of sight, which the code is proved to follow.
pub spec fn is_in_sight(park: Park, eye: Spot, target: Spot) -> Bool {
  is_in_sight_by_day(park, eye, target)
    and (park.plot.time == :day or is_lit_at_night(park, target.cell))
}

// The ranges are written out again, so that a slip in the constants is caught.
pub spec fn is_in_sight_by_day(park: Park, eye: Spot, target: Spot) -> Bool {
  is_from_above = eye.level == :deck or target.level == :deck
  eye.level != :tunnel
    and target.level != :tunnel
    and eye.cell.distance_squared(target.cell) <= (if eye.level == :deck { 7 * 7 } else { 5 * 5 })
    and every cell: Cell {
      if is_between(cell, eye.cell, target.cell) {
        park.plot.terrain(cell) != :tree
          and (is_from_above or park.pieces.get(cell) is not some(:hedge | :paving(:tunnel, _)))
      }
    }
}

pub fn can_see(park: Park, eye: Spot, target: Spot) -> Bool {
  claim result == is_in_sight(park, eye, target)

  // Nothing on an unlit cell is ever seen.
  claim if result and park.plot.time == :night { is_lit_at_night(park, target.cell) }

  // Nobody sees into or out of a tunnel, through a tree, or from the ground through a hedge.
  claim if result { eye.level != :tunnel and target.level != :tunnel }
  claim every cell: Cell {
    if result and is_between(cell, eye.cell, target.cell) {
      park.plot.terrain(cell) != :tree
        and (park.pieces.get(cell) != :hedge or eye.level == :deck or target.level == :deck)
    }
  }

  // Nor do they see through a tunnel that stands between two spots on the ground.
  claim every cell, piece in park.pieces {
    if result and piece is :paving(:tunnel, _) and is_between(cell, eye.cell, target.cell) {
      eye.level == :deck or target.level == :deck
    }
  }

  if eye.level == :tunnel or target.level == :tunnel { return false }
  range = if eye.level == :deck { bridge_range } else { ground_range }
  if eye.cell.distance_squared(target.cell) > range * range { return false }

  is_clear(park, eye.cell, target.cell, eye.level == :deck or target.level == :deck)
    and is_lit(park, target.cell)
}

// Light never shows what would be hidden by day, and a lamp hides nothing.
pub proof fn night_only_hides_what_is_unlit(by_day: Park, by_night: Park, eye: Spot, target: Spot) {
  spec is_same_but_for_lamps = every cell: Cell {
    piece = by_night.pieces.get(cell)
    by_day.plot.terrain(cell) == by_night.plot.terrain(cell)
      and by_day.pieces.get(cell) == (if piece == :post(:lamp) { none } else { piece })
  }

  claim if by_day.plot.time == :day and is_same_but_for_lamps {
    can_see(by_night, eye, target)
      == (can_see(by_day, eye, target) and is_lit(by_night, target.cell))
  }
}

fn is_clear(park: Park, a: Cell, b: Cell, is_from_above: Bool) -> Bool {
  claim result == every cell: Cell { not blocks(park, cell, a, b, is_from_above) }

  for y in min(a.y, b.y)..=max(a.y, b.y) {
    for x in min(a.x, b.x)..=max(a.x, b.x) {
      invariant every cell: Cell {
        (cell.y, cell.x) >= (y, x) or not blocks(park, cell, a, b, is_from_above)
      }

      if blocks(park, Cell { x, y }, a, b, is_from_above) { return false }
    }
  }

  true
}

// A bridge can be seen if its deck can.
pub fn can_see_cell(park: Park, eye: Spot, cell: Cell) -> Bool {
  can_see(park, eye, Spot { cell, level: top_level(park.paving(cell)) })
}

table top_level(paving: Paving?) -> Level {
  some(:tunnel) => :tunnel
  some(:bridge) => :deck
  else          => :ground
}

// The page shades the cells that can't be seen, so it mustn't shade a guest who's in sight.
pub proof fn nobody_in_sight_is_shaded(park: Park, eye: Spot, guest: Spot) {
  claim if line.is_walkable(park, guest) and is_in_sight(park, eye, guest) {
    can_see_cell(park, eye, guest.cell)
  }

  // Nor does it light a guest who's hidden, unless it's for the bridge over their head.
  claim if line.is_walkable(park, guest) and can_see_cell(park, eye, guest.cell) {
    guest.level == :beneath or is_in_sight(park, eye, guest)
  }
}

pub data Sighting { spectacle: Spectacle, distance_squared: Int }

// All that a guest knows of the world. Their mood is worked out from this and their own memories.
pub data View {
  spectacles: List<Sighting> = [],
  // Only those that are near enough to read.
  placards: List<Cell> = [],
  people_ahead: Size = 0,
  ride_distance_squared: Int? = none,
  // That of the step where the guest stands.
  lighting: Lighting = :lit,
}

pub fn View.is_dark(self) -> Bool { @lighting != :lit }

// The View is dark just in a tunnel or on an unlit step at night, and knows which.
pub spec fn has_true_darkness(view: View, park: Park, eye: Spot) -> Bool {
  lacks_light = park.plot.time == :night and not is_lit_at_night(park, eye.cell)
  view.is_dark() == (eye.level == :tunnel or lacks_light)
    and (view.lighting == :unlit) == (eye.level != :tunnel and lacks_light)
    and (view.lighting == :tunnel) == (eye.level == :tunnel)
}

pub spec fn View.shows(self, spectacle: Spectacle) -> Bool {
  any seen in @spectacles { seen.spectacle == spectacle }
}

// The View has every spectacle that's in sight and no other, each at its own distance.
pub spec fn has_true_spectacles(view: View, park: Park, eye: Spot) -> Bool {
  (every seen in view.spectacles {
    any cell, piece in park.pieces {
      piece == :spectacle(seen.spectacle)
        and is_in_sight(park, eye, Spot { cell, level: :ground })
        and seen.distance_squared == eye.cell.distance_squared(cell)
    }
  })
    and every cell, piece in park.pieces {
      if piece is :spectacle(spectacle) and is_in_sight(park, eye, Spot { cell, level: :ground }) {
        view.spectacles.has(Sighting {
          spectacle,
          distance_squared: eye.cell.distance_squared(cell),
        })
      }
    }
}

// A placard can be read when it's in sight, from the five-by-five square without its corners.
pub spec fn can_read_placard(park: Park, eye: Spot, cell: Cell) -> Bool {
  (across, down) = ((eye.cell.x - cell.x).abs(), (eye.cell.y - cell.y).abs())
  park.pieces.get(cell) == :post(:placard)
    and across <= 2
    and down <= 2
    and (across, down) != (2, 2)
    and is_in_sight(park, eye, Spot { cell, level: :ground })
}

// The View has every placard that can be read, and no other.
pub spec fn has_true_placards(view: View, park: Park, eye: Spot) -> Bool {
  every cell: Cell { view.placards.has(cell) == can_read_placard(park, eye, cell) }
}

// The View has the distance to the nearest part of the ride that's in sight, if any is.
pub spec fn has_true_ride(view: View, park: Park, eye: Spot) -> Bool {
  (if view.ride_distance_squared is some(nearest) {
    any cell, terrain in park.plot.features {
      terrain == :ride
        and is_in_sight(park, eye, Spot { cell, level: :ground })
        and nearest == eye.cell.distance_squared(cell)
    }
  })
    and every cell, terrain in park.plot.features {
      if terrain == :ride and is_in_sight(park, eye, Spot { cell, level: :ground }) {
        view.ride_distance_squared is some(nearest) and nearest <= eye.cell.distance_squared(cell)
      }
    }
}

// `ahead` has the spot of each guest who is further up the line.
pub fn look(park: Park, eye: Spot, ahead: [Spot]) -> View {
  // The View has all that can be seen from here, and nothing else.
  claim result.people_ahead == ahead.count(spot => can_see(park, eye, spot))
  claim has_true_spectacles(result, park, eye) and has_true_ride(result, park, eye)
  claim has_true_darkness(result, park, eye)
  claim has_true_placards(result, park, eye)

  // No spectacle is listed twice, and the order that they were built in doesn't show.
  claim every later, seen in result.spectacles {
    every earlier in result.spectacles[..later] { Int(earlier.spectacle) < Int(seen.spectacle) }
  }

  View {
    spectacles: spectacles_in_view(park, eye),
    placards: placards_in_view(park, eye),
    people_ahead: ahead.count(spot => can_see(park, eye, spot)),
    ride_distance_squared: distance_to_ride(park, eye),
    lighting: lighting_at(park, eye),
  }
}

fn spectacles_in_view(park: Park, eye: Spot) -> List<Sighting> {
  claim has_true_spectacles(View { spectacles: result }, park, eye)

  var found = List<Sighting>()
  for cell, piece in park.pieces {
    invariant every seen in found {
      every other, twin in park.pieces {
        twin != :spectacle(seen.spectacle) or not _rest.has(other)
      }
    }

    invariant every later in 0..found.size {
      every earlier in 0..later { found[earlier].spectacle != found[later].spectacle }
    }

    if piece is :spectacle(spectacle) and can_see_cell(park, eye, cell) {
      found.push(Sighting { spectacle, distance_squared: eye.cell.distance_squared(cell) })
    }
  }

  // The order that they were built in mustn't matter.
  found.sort_by(sighting => Int(sighting.spectacle))
  found
}

fn placards_in_view(park: Park, eye: Spot) -> List<Cell> {
  claim every cell: Cell { result.has(cell) == can_read_placard(park, eye, cell) }

  var found = List<Cell>()
  for cell, piece in park.pieces {
    invariant every other: Cell {
      found.has(other) == (can_read_placard(park, eye, other) and not _rest.has(other))
    }

    proof grid.two_cells_make_a_square_without_corners(eye.cell, cell)
    if piece is :post(:placard)
        and grid.is_within_two(eye.cell.distance_squared(cell))
        and can_see_cell(park, eye, cell) {
      found.push(cell)
    }
  }

  found.sorted_by(cell => (cell.y, cell.x))
}

fn distance_to_ride(park: Park, eye: Spot) -> Int? {
  claim has_true_ride(View { ride_distance_squared: result }, park, eye)

  // Nothing is built on the ride, so all of it is on the ground.
  prove every cell, terrain in park.plot.features {
    if terrain == :ride { park.paving(cell) is none }
  }

  in_view = park.plot.features.keys()
    .filter(cell => park.plot.features.get(cell) == :ride and can_see_cell(park, eye, cell))
  in_view.map(cell => eye.cell.distance_squared(cell)).min()
}
