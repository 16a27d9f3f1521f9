import random
import ./helpers { at, clicked, dragged, park_of }
import ./park { Paving, Plot }
import ./railings
import ./trail_helpers {
  any_trail, cells_beside, cells_of, crossings_of, drawn, park_for, some_area, tangle, wander,
  with_bridges,
}

test "the line follows strokes of any paving that each start where the last one ended" (
  seed: u32,
  is_backward: Bool,
) {
  var rng = random.stream(seed, each(0..5))
  trail = wander(edit rng, some_area(edit rng))
  way = drawn(trail, is_backward)
  var park = park_for(trail), from = 0
  while from < way.size - 1 {
    to = min(from + rng.between(1, 12), way.size - 1)
    park = dragged(park, :pave(Paving.all[rng.below(3)]), way[from..to + 1])

    // The line is finished before its last step is drawn, so only Path can steer that one.
    if from == way.size - 2 { park = dragged(park, :pave(:path), way[from..]) }
    from = to
  }

  expect cells_of(park) == trail
}

test "the line follows a stroke that only runs from beside the gate to beside the platform" (
  seed: u32,
  is_backward: Bool,
) {
  var rng = random.stream(seed, each(0..5))
  trail = wander(edit rng, some_area(edit rng))
  if trail.size == 2 { return }
  way = drawn(trail[1..trail.size - 1], is_backward)
  cells = cells_of(dragged(park_for(trail), :pave(:path), way))

  // If each end is beside both the gate and the platform, nothing says which way was meant.
  expect cells.first() == trail.first() and cells.last() == trail.last()
  expect cells[1..cells.size - 1] == way or cells[1..cells.size - 1] == way.reversed()
}

fn xy(drawing: Str) -> Text {
  cells_of(park_of(drawing)).map(cell => "{cell.x}{cell.y}").join(" ")
}

test "a stroke from the ride that stops beside the gate is joined at its end, not its middle" {
  expect xy("v<<\nvG^\nv+^P\n>^") == "11 12 13 03 02 01 00 10 20 21 22 32"
}

test "a stroke with both ends beside the gate is joined at the one that uses all of it" {
  expect xy(">>>>v\n^<P.v\n.^<G+") == "32 42 41 40 30 20 10 00 01 11 12 22 21"
}

test "the line follows a stroke that crosses itself, once each crossing has a bridge" (
  seed: u32,
  is_backward: Bool,
) {
  var rng = random.stream(seed, each(0..5))
  trail = tangle(edit rng, some_area(edit rng))
  park = dragged(park_for(trail), :pave(:path), drawn(trail, is_backward))
  expect cells_of(with_bridges(park, crossings_of(trail))) == trail
}

test "a crossing right beside the gate is taken straight over" {
  expect xy(".v<\nGS^\n.>P") == "01 11 21 20 10 11 12 22"
}

test "a stroke from the ride is followed over two crossings, and takes each deck first" {
  drawing = "..>>v\n.>^v<\n>^>EG\nPvN<\n.>^"
  expect xy(drawing) == "42 32 22 23 24 14 13 23 33 32 31 41 40 30 20 21 11 12 02 03"
  levels = railings.join(park_of(drawing)).spots.map(spot => spot.level)
  expect levels.filter(level => level != :ground) == [:deck, :deck, :beneath, :beneath]
}

test "a long bridge keeps its deck for itself, even if the line goes beneath it first" {
  drawing = "G>v>v\nP<WW<\n..>^"
  expect xy(drawing) == "00 10 20 21 22 32 31 30 40 41 31 21 11 01"
  spots = railings.join(park_of(drawing)).spots
  expect spots.filter(spot => spot.level != :ground).map(spot => spot.level)
    == [:beneath, :beneath, :deck, :deck]
}

// A way off the trail that rejoins it further on, and is longer than the part that it passes by.
fn detour_from(edit rng: random.Rng, area: Set<Cell>, trail: [Cell]) -> (Int, List<Cell>, Int)? {
  fork = rng.below(trail.size - 1)
  var detour: List<Cell> = [trail[fork]]
  for _ in 0..60 {
    next = try rng.choice(cells_beside(detour[detour.size - 1], area))
    if trail.find(next) is some(rejoin) {
      if fork < rejoin < fork + detour.size - 1 { return (fork, detour + [next], rejoin) }
    } else if not detour.has(next) {
      detour.push(next)
    }
  }

  none
}

test "a detour adds its whole length, whichever way it and the line were drawn" (
  seed: u32,
  is_line_backward: Bool,
  is_detour_backward: Bool,
) {
  var rng = random.stream(seed, each(0..10))
  area = some_area(edit rng)
  trail = wander(edit rng, area)
  (fork, detour, rejoin) = detour_from(edit rng, area, trail) else return
  park = dragged(park_for(trail), :pave(:path), drawn(trail, is_line_backward))
  joined = railings.join(dragged(park, :pave(:path), drawn(detour, is_detour_backward)))

  expect joined.reaches_ride()

  // It may be longer still, by taking in some of what the detour passes by.
  expect joined.spots.size >= fork + detour.size + trail[rejoin + 1..].size
}

test "a detour that's drawn against the line is taken" {
  expect xy("..G\nvv<\nP>^") == "20 21 22 12 11 01 02"
}

test "a detour that's drawn out of the platform, and passes the gate, is taken" {
  expect xy(".>v\n>Pv\n^Gv\n^<<") == "12 02 03 13 23 22 21 20 10 11"
  expect xy("vG>v\n>>Pv\n.^<<") == "10 00 01 11 12 22 32 31 30 20 21"
}

test "a detour that's drawn out of the gate is taken, on a line that was drawn from the ride" {
  expect xy("G<P\nv^<\n>>^") == "00 01 02 12 22 21 11 10 20"
  expect xy(".Pv\nv<<\n>Gv\n^<<") == "12 22 23 13 03 02 01 11 21 20 10"
}

test "two bridges that bend side by side aren't taken for a crossing" {
  expect xy("..sww\neSEPn\nGEesn\n...en") == "02 01 11 12 22 32 33 43 42 41 40 30 20 21 31"
}

// The player drags path straight over the water, and then bridges each wet cell and each crossing.
fn forded(trail: [Cell], is_backward: Bool, wet: [Cell]) -> Park {
  plot = Plot { ..park_for(trail).plot, features: Map.of(wet, cell => (cell, :water)) }
  var park = dragged(Park(plot), :pave(:path), drawn(trail, is_backward))
  park = clicked(park, :pave(:bridge), wet)
  with_bridges(park, crossings_of(trail))
}

test "a loop that was drawn across water is followed, once the water has its bridge" {
  trail = [at(0, 0), at(0, 1), at(1, 1), at(2, 1), at(2, 0), at(1, 0), at(1, 1), at(1, 2), at(2, 2)]
  expect cells_of(forded(trail, false, [at(1, 0)])) == trail
}

test "a loop is followed though one of its tiles was erased and put back" {
  expect xy("G+<\n>S^\n.>P") == "00 01 11 21 20 10 11 12 22"
}

// The ways that a player breaks a line's strokes, without turning any of them round.
type Break = water | stroke_begun_beside | tile_put_back | dead_end

test "the line is the one that was drawn, wherever its strokes are broken" (
  seed: u32,
  is_backward: Bool,
) {
  var rng = random.stream(seed, each(0..3))
  trail = any_trail(edit rng) else return
  (way, crossings) = (drawn(trail, is_backward), crossings_of(trail))
  gap = rng.between(1, way.size - 2)
  var park = park_for(trail)
  match each(Break.all) {
    :water => {
      // The way beneath a crossing can't lead to another bridge, so the banks keep clear of them.
      wet = way[gap..min(gap + rng.between(1, 3), way.size - 1)]
      if wet.any(cell => crossings.any(crossing => crossing.distance_squared(cell) <= 1)) { return }
      park = forded(trail, is_backward, wet)
    }
    :stroke_begun_beside =>
      park = dragged(dragged(park, :pave(:path), way[..gap]), :pave(:path), way[gap..])
    :tile_put_back => {
      park = dragged(park, :pave(:path), way)
      park.clear(way[gap])
      park = dragged(park, :pave(:path), [way[gap]])
    }
    :dead_end => {
      stub = way[gap].neighbors().first_where(
        cell => not trail.has(cell) and trail.count(other => other.touches(cell)) == 1
      ) else return
      park = dragged(dragged(park, :pave(:path), way), :pave(:path), [way[gap], stub])
    }
  }

  park = with_bridges(park, crossings)

  // The gate and the platform remember no heading, so a break beside one can be read in two ways.
  loose = trail[1..trail.size - 1].filter(cell => cell == way[gap] or park.heading(cell) is none)
  if loose.any(cell => cell.touches(park.plot.gate) or cell.touches(park.plot.platform)) {
    expect cells_of(park).size == trail.size and cells_of(park).last() == trail.last()
    return
  }

  expect cells_of(park) == trail
}

test "a dead end that's dragged out of the last tile doesn't turn the line round" {
  expect xy(">>v\n^v<\n^S<\nGvP\n.+") == "03 13 12 11 21 20 10 00 01 02 12 22 23"
}

test "a stroke may end on a crossing, and the next begin beside it" {
  expect xy(".>>v\n>^GP\n^<W<\n>>S^\n^.>v\n^<<<")
    == "21 22 23 24 34 35 25 15 05 04 03 13 23 33 32 22 12 02 01 11 10 20 30 31"
}

// Detours from different parts of one line, which keep clear of each other.
test "several detours each add their whole length" (seed: u32, is_backward: Bool) {
  var rng = random.stream(seed, each(0..3))
  var area = some_area(edit rng)
  trail = wander(edit rng, area)
  var park = dragged(park_for(trail), :pave(:path), drawn(trail, is_backward))
  var length = trail.size, passed = Set<Int>()
  for _ in 0..30 {
    (fork, detour, rejoin) = detour_from(edit rng, area, trail) else continue
    if passed.any(step => fork <= step <= rejoin) { continue }
    for step in fork..=rejoin { passed.add(step) }
    area.retain(cell => trail.has(cell) or not detour.has(cell))
    park = dragged(park, :pave(:path), drawn(detour, is_backward))
    length += detour.size - (rejoin - fork + 1)
  }

  expect railings.join(park).spots.size >= length
}
