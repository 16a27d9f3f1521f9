import random
import ./crossings { is_unbridged_crossing }
import ./grid { Cell }
import ./helpers { at, bare_park, clicked, dragged, park_of, stroke_of, switchbacks, whole_day }
import ./line { Level, Line, Spot }
import ./park { Park, Paving }
import ./railings
import ./report
import ./tools { Stroke }
import ./trail_helpers {
  any_trail, cells_of, crossings_of, drawn, park_for, scribbled, some_area, tangle, wet_park_for,
  with_bridges,
}
import ./venue { Venue }

// The steps of the line that are at this level, with the gate as step 1.
fn steps_at(park: Park, level: Level) -> List<Int> {
  var steps = List<Int>()
  for i, spot in railings.join(park).spots {
    if spot.level == level { steps.push(i + 1) }
  }

  steps
}

test "a tunnel across the first park's pen roofs it, and doesn't rebuild it" {
  var park = Venue.green.starter()
  park = dragged(park, :pave(:tunnel), each([at(8, 3), at(8, 1)], [at(8, 1), at(8, 3)]))
  expect cells_of(park) == cells_of(Venue.green.starter()) and cells_of(park).size == 39
  expect steps_at(park, :tunnel) == [3, 14, 26, 31, 36] and park.coins_left() == 139
  day = report.of(whole_day(park, Venue.green.guest_count))
  expect day.queue_mood == 49 and day.fans == 6
}

test "a bridge across three rows raises each of them" {
  var park = dragged(Park(Venue.green.plot()), :pave(:path), switchbacks)
  park = dragged(park, :pave(:bridge), [at(5, 8), at(5, 6)])
  expect cells_of(park) == stroke_of(:pave(:path), switchbacks).trail and cells_of(park).size == 31
  expect steps_at(park, :deck) == [6, 13, 20] and park.coins_left() == 199
}

test "a tunnel that leaves the line is a detour" {
  park = dragged(bare_park(), :pave(:tunnel), [at(5, 5), at(5, 7), at(7, 7), at(7, 5)])
  expect cells_of(park).size == 23 and steps_at(park, :tunnel) == [9, 10, 11, 12, 13, 14, 15]
  expect railings.join(park).loose_cells() == [at(6, 5)] and park.coins_left() == 197
}

// A line that crosses itself at (5, 7).
fn looped() -> Park {
  var park = Park(Venue.green.plot())
  park = dragged(park, :pave(:bridge), [at(5, 7)])
  dragged(park, :pave(:path), [
    at(2, 10), at(2, 7), at(7, 7), at(7, 9), at(5, 9), at(5, 5), at(11, 5), at(11, 1),
  ])
}

test "a piece that would undo a crossing isn't built" {
  var park = looped()
  park = dragged(park, :pave(:bridge), [at(4, 7)])
  expect cells_of(park) == cells_of(looped()) and cells_of(park).size == 27
  expect park.coins_left() == 208
  (built, refusals) = each(
    stroke_of(:pave(:bridge), [at(5, 8)]),
    stroke_of(:pave(:tunnel), [at(5, 7)]),
  ).applied_to(park)
  expect cells_of(built).size == 27 and built == park and refusals == [:reroutes_line]
}

fn with_crossings_bridged(trail: [Cell]) -> Park {
  with_bridges(park_for(trail), crossings_of(trail))
}

// A click or a drag that wanders along the line and across it.
fn stroke_on(edit rng: random.Rng, kind: Paving, cells: [Cell]) -> Stroke {
  var here = cells[rng.below(cells.size)], stroke = Stroke(:pave(kind), here)
  for _ in 0..rng.below(12) {
    here = rng.choice(here.neighbors().filter(cell => cells.has(cell))) else break
    stroke.drag_to(here)
  }

  stroke
}

// Whether any choice of levels lets a line go on through these cells.
fn can_run(line: Line, cells: [Cell]) -> Bool {
  cell = cells.get(line.spots.size) else return true
  Level.all.any(level => {
    var longer = copy line
    longer.extend(Spot { cell, level }) and can_run(longer, cells)
  })
}

test "a drag on a line keeps it, and builds every piece that it could still run through" (
  seed: u32,
  is_backward: Bool,
) {
  var rng = random.new(seed)
  trail = any_trail(edit rng) else return
  park = dragged(with_crossings_bridged(trail), :pave(:path), drawn(trail, is_backward))
  kind = each(Paving.tunnel, :bridge)
  stroke = stroke_on(edit rng, kind, trail)
  (built, _) = stroke.applied_to(park)
  expect cells_of(built) == trail

  var wanted = copy park
  for cell in stroke.trail.filter(cell => park.paving(cell) is not none) {
    var tried = copy wanted
    tried.put(cell, :paving(kind, none))
    if can_run(Line(tried), trail) { wanted = tried }
  }

  expect grid.all_cells.all(cell => built.paving(cell) == wanted.paving(cell))
}

test "a drag keeps a line whose tiles head every way, and says if it refused any of them" (
  seed: u32,
) {
  var rng = random.stream(seed, each(0..4))
  trail = any_trail(edit rng) else return
  park = scribbled(edit rng, with_crossings_bridged(trail), trail)
  before = railings.join(park)
  kind = each(Paving.tunnel, :bridge)
  stroke = stroke_on(edit rng, kind, before.cells())
  (built, refusals) = stroke.applied_to(park)
  after = cells_of(built)
  if kind == :bridge and stroke.trail.any(cell => is_unbridged_crossing(park, cell)) {
    // Some scribbles happen to cross straight over, which outranks keeping the line.
    expect railings.join(built).reaches_ride()
  } else if kind == :bridge and before.loose_cells().any(cell => after.has(cell)) {
    expect before.cells().all(cell => after.has(cell))
    crossings = crossings_of(after)
    expect crossings.any(cell => park.paving(cell) != :bridge)
      or after.filter(cell => before.cells().has(cell) and not crossings.has(cell))
        == before.cells().filter(cell => not crossings.has(cell))
  } else {
    expect after == before.cells()
  }

  refused = stroke.trail.filter(cell => built.paving(cell) is some(laid) and laid != kind)
  expect refusals == if refused.is_empty() { [] } else { [:reroutes_line] }
  for cell in grid.all_cells.filter(cell => refused.has(cell) or not stroke.trail.has(cell)) {
    expect built.paving(cell) == park.paving(cell)
  }
}

test "no run of Bridge drags along a tangled line closes the park" (seed: u32) {
  var rng = random.stream(seed, each(0..3))
  trail = tangle(edit rng, some_area(edit rng))
  if crossings_of(trail).is_empty() { return }
  var park = dragged(park_for(trail), :pave(:path), drawn(trail, rng.chance(0.5)))
  for _ in 0..4 {
    park = stroke_on(edit rng, :bridge, cells_of(park)).applied_to(park).0
    expect railings.join(park).reaches_ride()
  }
}

test "a bridge on a stroke's one crossing takes in its loop, just as it was drawn" (
  seed: u32,
  is_backward: Bool,
) {
  var rng = random.stream(seed, each(0..5))
  trail = any_trail(edit rng) else return
  [crossing, _] = crossings_of(trail) else return
  park = dragged(park_for(trail), :pave(:path), drawn(trail, is_backward))
  expect cells_of(dragged(park, :pave(:bridge), [crossing])) == trail
}

test "a Bridge drag along the line and over a stroke's one crossing takes in its loop" {
  var park = park_of("..v<<\n..v.^\nG>v>^\n..v..\n..P..")
  park = dragged(park, :pave(:bridge), [at(1, 2), at(2, 2)])
  expect cells_of(park).size == 13 and steps_at(park, :deck) == [2, 3]
}

test "a drag goes on past a crossing, which isn't counted in what it's short by" {
  park = park_of("..v<<\n..v.^\nG>S>^\n..P..", budget: 13 + 6)
  (built, refusals) = stroke_of(:pave(:tunnel), [at(0, 2), at(4, 2)]).applied_to(park)
  expect cells_of(built) == cells_of(park) and steps_at(built, :tunnel) == [2, 4]
  expect refusals == [:reroutes_line, :too_dear(3)]
}

test "a tunnel still steers a line that stops short" {
  var park = park_of("G>>v\n.+<<\n\n.....P")
  park = dragged(park, :pave(:tunnel), [at(2, 0), at(2, 1)])
  expect park.heading(at(2, 0)) == :south
}

test "a bridge can go anywhere in a plain square, even where the railings would wind it anew" {
  park = park_of("G++++\n+++++\n+++++\n+++++\n++++P")
  cells = cells_of(park)
  expect cells[1..24].any(cell => cells_of(with_bridges(park, [cell])) != cells)
  for cell in cells[1..24] {
    built = dragged(park, :pave(:bridge), [cell])
    expect built.paving(cell) == :bridge and cells_of(built) == cells
  }
}

// One drag of Path on a cleared plot, and then a click of Bridge on each of these cells.
fn drawn_then_bridged(place: Venue, corners: [Cell], clicks: [Cell]) -> Park {
  var park = dragged(Park(place.plot()), :pave(:path), corners)
  park = clicked(park, :pave(:bridge), clicks)
  expect cells_of(park) == stroke_of(:pave(:path), corners).trail
  park
}

test "a Bridge drag from the creek to a crossing's last ramp is refused" {
  park = drawn_then_bridged(
    :creek,
    [
      at(1, 10), at(1, 7), at(11, 7), at(11, 9), at(8, 9), at(8, 1), at(10, 1), at(10, 2),
      at(11, 2),
    ],
    [at(6, 7), at(8, 5), at(8, 4), at(8, 3), at(8, 2), at(8, 7), at(8, 8)],
  )
  expect cells_of(park).size == 31 and park.coins_left() == 164
  expect stroke_of(:pave(:bridge), [at(6, 7), at(7, 7)]).applied_to(park)
    == (park, [:reroutes_line])
}

test "a corner between a pond and a crossing isn't taken for another crossing" {
  park = drawn_then_bridged(
    :green,
    [
      at(2, 10), at(6, 10), at(6, 4), at(1, 4), at(1, 8), at(3, 8), at(3, 9), at(4, 9), at(4, 1),
      at(3, 1), at(3, 3), at(11, 3), at(11, 1),
    ],
    [at(4, 4), at(4, 3)],
  )
  expect cells_of(park).size == 45
  expect stroke_of(:pave(:bridge), [at(3, 3)]).applied_to(park) == (park, [:reroutes_line])
}

test "a bridge across rows that go over the creek leaves them in their order" {
  park = drawn_then_bridged(
    :creek,
    [at(1, 10), at(1, 9), at(7, 9), at(7, 8), at(1, 8), at(1, 7), at(11, 7), at(11, 2)],
    [at(7, 9), at(7, 8), at(6, 8), at(6, 7)],
  )
  (built, refusals) = stroke_of(:pave(:bridge), [at(7, 7), at(7, 8)]).applied_to(park)
  expect cells_of(built) == cells_of(park)
  expect built.paving(at(7, 7)) == :bridge and refusals.is_empty()
}

test "no bridge on a line that runs as it was drawn changes it, whatever water is about" (
  seed: u32,
  is_backward: Bool,
) {
  var rng = random.stream(seed, each(0..3))
  trail = any_trail(edit rng) else return
  var park = dragged(wet_park_for(edit rng, trail), :pave(:path), drawn(trail, is_backward))
  fords = trail.filter(cell => park.plot.terrain(cell) == :water)
  park = with_bridges(park, fords + crossings_of(trail))

  // A stroke that goes over water more than once can be misread.
  if cells_of(park) != trail { return }
  for _ in 0..4 {
    stroke = stroke_on(edit rng, :bridge, trail)
    (built, refusals) = stroke.applied_to(park)
    expect cells_of(built) == trail
    is_left_out = stroke.trail.any(cell => built.paving(cell) == :path)
    expect refusals == if is_left_out { [:reroutes_line] } else { [] }
    park = built
  }
}

test "no bridge changes a line that has a detour, whichever way the detour was drawn" (
  seed: u32,
  is_backward: Bool,
) {
  var rng = random.stream(seed, each(0..3))
  trail = any_trail(edit rng) else return
  (i, way) = (rng.between(1, trail.size - 3), grid.Direction.all[rng.below(4)])
  added = trail[i..i + 2].filter_map(cell => cell.step(way)).filter(cell => not trail.has(cell))
  if added.size < 2 { return }
  var park = dragged(with_crossings_bridged(trail), :pave(:path), trail)
  park = dragged(park, :pave(:path), drawn([trail[i]] + added + [trail[i + 1]], is_backward))
  route = trail[..i + 1] + added + trail[i + 1..]
  if cells_of(park) != route { return }
  for cell in route[i..i + 4] {
    expect cells_of(dragged(park, :pave(:bridge), [cell])) == route
  }
}
