import random
import ./day
import ./helpers { at, clicked, dragged, park_of, stroke_of }
import ./park { Plot }
import ./railings
import ./trail_helpers {
  any_trail, cells_of, crossings_of, drawn, park_for, some_area, tangle, with_bridges,
}
import ./venue { Venue }

const two_loops: List<Cell> = [
  at(2, 10), at(2, 7), at(7, 7), at(7, 6), at(9, 6), at(9, 8), at(7, 8), at(7, 9), at(8, 9),
  at(8, 4), at(11, 4), at(11, 1),
]

const wiggle_and_two_loops: List<Cell> = [
  at(2, 10), at(5, 10), at(5, 9), at(6, 9), at(6, 8), at(4, 8), at(4, 7), at(5, 7), at(5, 6),
  at(6, 6), at(6, 7), at(7, 7), at(7, 6), at(9, 6), at(9, 8), at(7, 8), at(7, 9), at(8, 9),
  at(8, 5), at(9, 5), at(9, 1), at(11, 1),
]

test "a stroke with two crossings is followed, whichever is bridged first" {
  (corners, steps, coins) = each((two_loops, 29, 207), (wiggle_and_two_loops, 35, 201))
  var park = dragged(Park(Venue.green.plot()), :pave(:path), corners)
  park = clicked(park, :pave(:bridge), each([at(8, 6), at(8, 8)], [at(8, 8), at(8, 6)]))
  expect cells_of(park) == stroke_of(:pave(:path), corners).trail
  expect cells_of(park).size == steps and park.coins_left() == coins
}

test "a stroke with two crossings is followed when one drag bridges both" {
  corners = each([two_loops, wiggle_and_two_loops])
  var park = dragged(Park(Venue.green.plot()), :pave(:path), corners)
  park = dragged(park, :pave(:bridge), each([at(8, 6), at(8, 8)], [at(8, 8), at(8, 6)]))
  expect cells_of(park) == stroke_of(:pave(:path), corners).trail
}

test "a drag on to one crossing leaves the park open, though the other has no bridge yet" {
  var park = dragged(Park(Venue.green.plot()), :pave(:path), two_loops)
  park = dragged(park, :pave(:bridge), [at(8, 5), at(8, 6)])
  expect [5, 6, 8].map(y => park.paving(at(8, y))) == [:bridge, :bridge, :path]
  expect day.open(railings.join(park), 24) is not none
}

test "any stroke is followed once Bridge has been clicked on its crossings, in any order" (
  seed: u32,
  is_backward: Bool,
) {
  var rng = random.stream(seed, each(0..3))
  trail = tangle(edit rng, some_area(edit rng))
  var park = dragged(park_for(trail), :pave(:path), drawn(trail, is_backward))
  var clicks = crossings_of(trail)
  rng.shuffle(edit clicks)
  for cell in clicks {
    park = dragged(park, :pave(:bridge), [cell])
    expect railings.join(park).reaches_ride()
  }

  expect cells_of(park) == trail
}

test "a stroke's crossings need bridges, and none of its other cells do" (
  seed: u32,
  is_backward: Bool,
) {
  var rng = random.stream(seed, each(0..5))
  trail = any_trail(edit rng) else return
  park = dragged(park_for(trail), :pave(:path), drawn(trail, is_backward))
  expect trail.filter(cell => is_unbridged_crossing(park, cell)) == crossings_of(trail)
}

test "a drag that raises a crossing's ramps too doesn't spoil the other crossings" (seed: u32) {
  var rng = random.stream(seed, each(0..3))
  trail = tangle(edit rng, some_area(edit rng))
  middle = trail.find(rng.choice(crossings_of(trail)) else return) else panic("it's on the trail")
  span = trail[middle - 1..middle + 2]
  var park = dragged(park_for(trail), :pave(:path), trail)

  // A drag that leaves the line steers it, and some ramps leave no way beneath another crossing.
  wanted = with_bridges(park, crossings_of(trail) + span.filter(it => park.paving(it) is not none))
  if not span.all(cell => cells_of(park).has(cell)) or cells_of(wanted) != trail { return }

  park = dragged(park, :pave(:bridge), span)
  park = clicked(park, :pave(:bridge), crossings_of(trail))
  expect cells_of(park) == trail
}

test "a crossing is found when the stroke runs through water, bridged or not" (seed: u32) {
  var rng = random.stream(seed, each(0..3))
  trail = tangle(edit rng, some_area(edit rng))
  crossings = crossings_of(trail)
  if crossings.is_empty() { return }
  wet = trail[rng.between(1, trail.size - 2)]
  if crossings.has(wet) { return }

  plot = Plot { ..park_for(trail).plot, features: Map.of([wet], cell => (cell, :water)) }
  var park = dragged(Park(plot), :pave(:path), trail), clicks = crossings + [wet]

  // The railings can't read every broken stroke, even with all its bridges in place.
  if cells_of(with_bridges(park, clicks)) != trail { return }
  rng.shuffle(edit clicks)
  park = clicked(park, :pave(:bridge), clicks)
  expect cells_of(park) == trail
}

test "a stroke is followed even if the line had taken in all its paving, some other way" {
  corners = [
    at(2, 10), at(2, 7), at(7, 7), at(7, 8), at(5, 8), at(5, 3), at(3, 3), at(3, 6), at(6, 6),
    at(6, 4), at(9, 4), at(9, 2), at(11, 2), at(11, 1),
  ]
  var park = dragged(Park(Venue.green.plot()), :pave(:path), corners)
  expect railings.join(park).loose_cells().is_empty()
  park = clicked(park, :pave(:bridge), each([at(5, 6), at(5, 7)], [at(5, 7), at(5, 6)]))
  expect cells_of(park) == stroke_of(:pave(:path), corners).trail
}

test "a stroke is followed though the line had turned on a crossing's ramp, and looped backward" {
  corners = [
    at(2, 10), at(2, 9), at(3, 9), at(3, 3), at(6, 3), at(6, 2), at(8, 2), at(8, 3), at(10, 3),
    at(10, 2), at(12, 2), at(12, 4), at(13, 4), at(13, 3), at(11, 3), at(11, 4), at(9, 4), at(9, 0),
    at(11, 0), at(11, 1),
  ]
  var park = dragged(Park(Venue.green.plot()), :pave(:path), corners)
  park = dragged(park, :pave(:bridge), [at(8, 3), at(10, 3)])
  expect railings.join(park).loose_cells().is_empty()
  park = dragged(park, :pave(:bridge), [at(12, 3)])
  expect cells_of(park) == stroke_of(:pave(:path), corners).trail
}

test "a stroke that leaves a crossing by water is followed, though its loop looks like a detour" {
  corners = [
    at(11, 10), at(11, 9), at(9, 9), at(9, 10), at(10, 10), at(10, 8), at(11, 8), at(11, 5),
    at(9, 5), at(9, 1), at(2, 1),
  ]
  var park = dragged(Park(Venue.orchard.plot()), :pave(:path), corners)
  park = clicked(park, :pave(:bridge), [at(11, 8), at(11, 7)])
  expect railings.join(park).loose_cells().is_empty()
  park = clicked(park, :pave(:bridge), [at(10, 9), at(10, 8)])
  expect cells_of(park) == stroke_of(:pave(:path), corners).trail
}

test "two strokes can cross, but one that only joins the line or leaves it is no crossing" {
  expect is_unbridged_crossing(park_of("..v\nG>v>P\n..+"), at(2, 1))
  expect is_unbridged_crossing(park_of("..v\nG>>>P\n..+"), at(2, 1))
  expect not is_unbridged_crossing(park_of("..v\nG>>>P"), at(2, 1))
  expect not is_unbridged_crossing(park_of("..+\nG>v>P\n..+"), at(2, 1))
  expect not is_unbridged_crossing(park_of("..v\nG>>v\nP<<<"), at(2, 1))
}

test "a crossing that's too dear is left as it was, and a tunnel on one keeps the line" {
  park = park_of("..v<<\n..v.^\nG>v>^\n..v..\n..P..", budget: 10 + 3)
  expect stroke_of(:pave(:bridge), [at(2, 2)]).applied_to(park) == (park, [:too_dear(1)])
  (roofed, _) = stroke_of(:pave(:tunnel), [at(2, 2)]).applied_to(park)
  expect roofed.paving(at(2, 2)) == :tunnel and cells_of(roofed) == cells_of(park)
}
