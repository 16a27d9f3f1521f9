import random
import ./helpers {
  at, bare_park, clicked, crosswise, dragged, night_of, park_of, stroke_of, switchbacks,
  with_placards,
}
import ./park { Plot, Time }
import ./railings
import ./sketch
import ./trail_helpers { any_trail, cells_of, crossings_of, park_for, scribbled, with_bridges }
import ./venue { Venue }

fn top_row(park: Park) -> Text { sketch.write(park).first_bytes(7) }

test "path remembers which way it was dragged, even after a drag back over it" {
  var park = park_of("G.....P")
  park = dragged(park, :pave(:path), [at(0, 0), at(6, 0)])
  expect top_row(park) == ".>>>>>."
  park = dragged(park, :pave(:tunnel), [at(4, 0), at(3, 0)])
  expect top_row(park) == ".>>ee>."
  expect park.coins_left() == 1000 - 3 - 8
}

test "path leaves a tunnel or a bridge standing, and the eraser takes it down to path" {
  var park = park_of("G>eE#1P")
  park = dragged(park, :pave(:path), [at(1, 0), at(3, 0)])
  expect top_row(park) == ".>eE#1."
  park = dragged(park, :erase, [at(0, 0), at(6, 0)])
  expect top_row(park) == "..>>..."
}

test "only a bridge can go on water, and nothing on a tree" {
  var park = park_of("G~T...P")
  expect apply(edit park, :pave(:path), at(1, 0)) fails Refusal.bad_ground(:water)
  expect apply(edit park, :pave(:bridge), at(2, 0)) fails Refusal.bad_ground(:tree)
  apply(edit park, :pave(:bridge), at(1, 0))
  expect top_row(park) == ".O....."
  apply(edit park, :erase, at(1, 0))
  expect top_row(park) == "......."
}

test "the last coin can be spent, and a spectacle moves for nothing" {
  var park = park_of("G.T...P", budget: 8)
  apply(edit park, :spectacle(:gnome), at(1, 0))
  expect apply(edit park, :pave(:tunnel), at(3, 0)) fails Refusal.too_dear(4)
  apply(edit park, :spectacle(:gnome), at(4, 0))
  expect apply(edit park, :spectacle(:gnome), at(2, 0)) fails Refusal.bad_ground(:tree)
  expect top_row(park) == "....1.."
}

test "whatever is built has one of each spectacle, and reads back" (
  strokes: List<(Tool, Cell, Cell)>,
) {
  time = each(Time.all)
  var park = Park(Plot { ..park_of("G.~~T.P", budget: 150).plot, time })
  for (tool, from, to) in strokes {
    if tool != :post(:lamp) or time == :night { park = dragged(park, tool, [from, to]) }
  }

  for spectacle in Spectacle.all {
    expect park.pieces.count((_, piece) => piece == :spectacle(spectacle)) <= 1
  }

  expect sketch.build(park.plot, sketch.write(park)) == park
}

test "a sketch can't build what the player couldn't" {
  plot = park_of("G.T...P", budget: 20).plot
  expect top_row(sketch.build(plot, "#1#18é#")) == ".1....."
  expect top_row(sketch.build(plot, ".1.1")) == ".1....."
}

test "backing up takes paving up again, but doesn't take back the eraser's work" {
  corners = [at(1, 0), at(5, 0), at(3, 0)]
  expect top_row(dragged(park_of("G.....P"), :pave(:path), corners)) == ".>>+..."
  expect top_row(dragged(park_of("G#####P"), :erase, corners)) == "......."
}

test "a spectacle that's dragged over things doesn't knock them down" {
  var park = park_of("G.##..P")
  park = dragged(park, :spectacle(:gnome), [at(1, 0), at(4, 0)])
  expect top_row(park) == "..##1.."
}

test "a drag that's too dear is short by the price of all that it couldn't build" {
  stroke = stroke_of(:pave(:tunnel), [at(1, 0), at(5, 0)])
  expect stroke.applied_to(park_of("G.....P", budget: 9)).1 == [:too_dear(11)]
}

// The stroke's refusals, with this many coins to spare on a plot that has things to knock down.
fn refusals_with(coins: Size, stroke: Stroke) -> List<Refusal> {
  drawing = "G>e#E.1..e\n.e..#..>.P\n..E.2..e"
  spent = 1000 - park_of(drawing).coins_left()
  stroke.applied_to(park_of(drawing, budget: spent + coins)).1
}

test "a drag is short by just as many coins as would have paid for it" (tool: Tool, seed: u32) {
  var rng = random.new(seed), stroke = Stroke(tool, at(rng.between(1, 8), rng.below(3)))
  for _ in 0..4 { stroke.drag_to(at(rng.between(1, 8), rng.below(3))) }
  coins = rng.below(12)
  [:too_dear(short_by)] = refusals_with(coins, stroke) else return
  expect refusals_with(coins + short_by, stroke).is_empty()
  expect refusals_with(coins + short_by - 1, stroke) == [:too_dear(1)]
}

test "one drag from the gate to the platform puts right a loop that was drawn from both ends" {
  var park = Park(Venue.green.plot())
  park = dragged(park, :pave(:bridge), [at(2, 9)])
  park = dragged(park, :pave(:path), [at(2, 10), at(2, 7), at(4, 7), at(4, 9)])
  park = dragged(park, :pave(:path), [at(11, 1), at(11, 5), at(1, 5), at(1, 9), at(4, 9)])
  expect cells_of(park)[2] == at(3, 9) and park.coins_left() == 210

  stroke = stroke_of(:pave(:path), [
    at(2, 10), at(2, 7), at(4, 7), at(4, 9), at(1, 9), at(1, 5), at(11, 5), at(11, 1),
  ])
  line = railings.join(stroke.applied_to(park).0)
  expect cells_of(line.park) == stroke.trail and line.spots.size == 29
  expect line.spots[1].level == :deck and line.spots[9].level == :beneath
  expect line.spots[2].cell == at(2, 8) and line.park.coins_left() == 210
}

test "one drag from the gate to the platform can wind the same cells another way, for nothing" {
  var park = dragged(Park(Venue.green.plot()), :pave(:path), switchbacks)
  stroke = stroke_of(:pave(:path), crosswise)
  park = stroke.applied_to(park).0
  expect cells_of(park) == stroke.trail and stroke.trail.size == 31 and park.coins_left() == 211
}

test "one drag from the gate to the platform builds the same, however its cells were drawn" (
  seed: u32,
) {
  var rng = random.new(seed)
  trail = any_trail(edit rng) else return
  var park = with_bridges(park_for(trail), crossings_of(trail))
  strays = rng.sample(grid.all_cells, each(0, 20))
  park = scribbled(edit rng, park, trail.filter(_ => rng.chance(0.9)) + strays)

  // This has the same pieces, but no stroke has been drawn on the trail.
  var undrawn = Park(park.plot)
  for cell, piece in park.pieces {
    undrawn.put(
      cell,
      if piece is :paving(kind, _) and trail.has(cell) { :paving(kind, none) } else { piece },
    )
  }

  redrawn = dragged(park, :pave(:path), trail)
  expect redrawn == dragged(undrawn, :pave(:path), trail)
  for cell, piece in park.pieces {
    expect redrawn.paving(cell) == park.paving(cell)
    expect trail.has(cell) or redrawn.pieces.get(cell) == piece
  }

  expect park.coins_left() - redrawn.coins_left() == redrawn.pieces.size - park.pieces.size
}

test "a drag that's shorter, or starts at the platform, doesn't turn a stretch round" {
  (drawing, from, to) =
    each(("G<<<<<P", 1, 5), ("G<<<<<P", 0, 5), ("G<<<<<P", 1, 6), ("P<<<<<G", 0, 6))
  var park = park_of(drawing)
  park = dragged(park, :pave(:path), [at(from, 0), at(to, 0)])
  expect top_row(park) == if to == 6 { ".<<<<>." } else { ".<<<<<." }
}

test "a lamp costs three coins, goes only on empty grass, and is refunded" {
  var park = bare_park(:night)
  park = clicked(park, :post(:lamp), [at(6, 7)])
  park = clicked(park, :hedge, [at(6, 6)])
  expect park.coins_left() == 219

  // These are path, the hedge, water, the gate, the lamp itself, a tree and the ride.
  for (x, y) in [(6, 5), (6, 6), (1, 2), (2, 10), (6, 7), (0, 0), (12, 0)] {
    expect Stroke(:post(:lamp), at(x, y)).applied_to(park) == (park, [:not_empty_grass(:lamp)])
  }

  park = clicked(park, :erase, [at(6, 7)])
  expect park.coins_left() == 222
}

test "a lamp that's dragged only lands where it's let go" {
  var park = night_of("G.##..P")
  park = dragged(park, :post(:lamp), [at(1, 0), at(5, 0)])
  expect top_row(park) == "..##.*."
}

test "other tools treat a lamp as they do a hedge" (tool: Tool) {
  var lamp = night_of("G>*>>>P"), hedge = night_of("G>#>>>P")
  lamp = dragged(lamp, tool, [at(1, 0), at(2, 0)])
  hedge = dragged(hedge, tool, [at(1, 0), at(2, 0)])
  expect top_row(lamp).replace("*", "#") == top_row(hedge)
}

test "a sketch only builds its lamps at night" {
  expect top_row(night_of("G*#P")) == ".*#...." and top_row(park_of("G*#P")) == "..#...."
}

test "a placard costs four coins, goes only on empty grass, and is refunded" {
  var park = with_placards([at(6, 7)], each(Time.all))
  expect park.coins_left() == 219
  park = clicked(park, :hedge, [at(6, 6)])

  // These are path, the hedge, water, the gate, the placard itself, a tree and the ride.
  for (x, y) in [(6, 5), (6, 6), (1, 2), (2, 10), (6, 7), (0, 0), (12, 0)] {
    expect Stroke(:post(:placard), at(x, y)).applied_to(park)
      == (park, [:not_empty_grass(:placard)])
  }

  park = clicked(park, :erase, [at(6, 7)])
  expect park.coins_left() == 222
}

test "a placard only lands where it's let go, and there can be as many as the coins will buy" {
  var park = park_of("G.....P", budget: 19)
  for x in 2..=5 { park = dragged(park, :post(:placard), [at(1, 0), at(x, 0)]) }
  expect top_row(park) == "..!!!!."
  expect Stroke(:post(:placard), at(1, 0)).applied_to(park) == (park, [:too_dear(1)])
}

test "other tools treat a placard as they do a lamp" (tool: Tool) {
  var placard = night_of("G>!>>>P"), lamp = night_of("G>*>>>P")
  placard = dragged(placard, tool, [at(1, 0), at(2, 0)])
  lamp = dragged(lamp, tool, [at(1, 0), at(2, 0)])
  expect top_row(placard).replace("!", "*") == top_row(lamp)
}

// The stroke erases only loose paving.
fn expect_tidied(park: Park, stroke: Stroke) {
  before = railings.join(park)
  (built, refusals) = stroke.applied_to(park)
  after = railings.join(built)
  expect after.reaches_ride() and after.spots.size >= before.spots.size

  var wanted = copy park
  for cell in stroke.trail { erase(edit wanted, cell) }
  if refusals.is_empty() {
    expect grid.all_cells.all(cell => built.paving(cell) == wanted.paving(cell))
    expect built == wanted or after.cells() == before.cells()
  } else {
    expect built == park and cells_of(wanted).size < before.spots.size
  }
}

test "erasing loose paving takes just that, and never shortens the line" (seed: u32) {
  var rng = random.stream(seed, each(0..3))
  trail = any_trail(edit rng) else return
  strays = trail.flat_map(cell => cell.neighbors()).filter(_ => rng.chance(0.15))
  park = scribbled(edit rng, dragged(park_for(trail), :pave(:path), trail), strays)
  before = railings.join(park)
  var stroke = Stroke(:erase, rng.choice(before.loose_cells()) else return)
  for _ in 0..rng.below(4) {
    beside = stroke.trail[stroke.trail.size - 1].neighbors()
    stroke.drag_to(rng.choice(beside.filter(cell => not before.cells().has(cell))) else break)
  }

  expect_tidied(park, stroke)
}

test "an Erase is refused if keeping the line would wipe out a crossing that has no bridge yet" {
  corners = [
    at(2, 10), at(2, 8), at(0, 8), at(0, 7), at(2, 7), at(2, 4), at(6, 4), at(6, 2), at(5, 2),
    at(5, 3), at(10, 3), at(10, 2), at(11, 2), at(11, 1),
  ]
  var park = dragged(Park(Venue.green.plot()), :pave(:path), corners)
  park = dragged(park, :pave(:path), [at(7, 3), at(7, 1)])
  expect Stroke(:erase, at(7, 1)).applied_to(park) == (park, [:shortens_line])
  expect_tidied(park, Stroke(:erase, at(7, 1)))

  park = dragged(park, :pave(:bridge), [at(6, 3)])
  park = clicked(park, :erase, [at(7, 1), at(7, 2)])
  expect cells_of(park) == stroke_of(:pave(:path), corners).trail
  expect railings.join(park).loose_cells().is_empty()
}

test "erasing the line's own paving still shortens it" {
  var park = park_of("G>v>P\n..>^")
  park = clicked(park, :erase, [at(2, 1)])
  expect cells_of(park).size == 5
}
