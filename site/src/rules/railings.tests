import random
import ./grid { Cell }
import ./helpers { at, dragged, park_of }
import ./park { Paving, Piece }

// The line as compass letters, with a capital for a step on to a bridge's deck.
fn steps(drawing: Str) -> Text {
  spots = join(park_of(drawing)).spots
  var letters = ""
  for i in 1..spots.size {
    way = spots[i - 1].cell.direction_to(spots[i].cell) else panic("the line has a gap")
    letter = way.name.first_bytes(1)
    letters.add(if spots[i].level == :deck { letter.upper_ascii() } else { letter })
  }

  letters
}

test "switchbacks side by side follow the way that they were drawn" {
  expect steps("G>>v\nv<<<\n>>>P") == "eeeswwwseee"
  expect steps("G>v\nv^v\n>^P") == "ssenness"
}

test "a line that was drawn backward from the ride is followed" {
  expect steps("G<<<\n>>>^\n^<<P") == "eeeswwwseee"
}

test "a plain square of paving fills with switchbacks" {
  joined = join(park_of("G++++\n+++++\n+++++\n+++++\n++++P"))
  expect joined.reaches_ride() and joined.spots.size == 25
}

test "a longer detour is taken, and what it passes by is left loose" {
  drawing = "G>>>>P\n.v.^..\n.>>^.."
  expect steps(drawing) == "esseennee"
  expect join(park_of(drawing)).loose_cells() == [at(2, 0)]
}

test "a dead end is left out" { expect steps("G>v+P\n..v..\n..+..") == "eeee" }

test "the line crosses itself at a bridge, and nowhere else" {
  expect steps("..v<<\n..v.^\nG>S>^\n..P..") == "eEeennwwsss"
  expect steps("..v<<\n..v.^\nG>v>^\n..P..") == "ees"
}

test "a line that stops short goes as far as it can" {
  expect steps("G>>+.P") == "eee"
  expect steps("G.+++P") == ""
  expect not join(park_of("G>>+.P")).reaches_ride()
}

// Whether any way at all leads from the gate to the platform, by flooding.
fn is_connected(park: Park) -> Bool {
  var wet = Set.of([park.plot.gate]), edge = [park.plot.gate].map(cell => cell)
  while edge.pop() is some(cell) {
    for next in Direction.all.filter_map(way => cell.step(way)) {
      if next == park.plot.platform { return true }
      if park.paving(next) is not none and not wet.has(next) {
        wet.add(next)
        edge.push(next)
      }
    }
  }

  false
}

test "the line reaches the ride whenever the paving does" (strokes: [(Paving, Cell); 6]) {
  var park = park_of("G...\n..~.\n.T..\n...P"), from = park.plot.gate
  for (kind, to) in strokes {
    park = dragged(park, :pave(kind), [from, to])
    from = to
  }

  expect join(park).reaches_ride() == is_connected(park)
}

test "the line doesn't turn round and go under the bridge that it has just left" {
  expect steps("G+O+\n..+.\n..P.") == "eEss"
}

test "a park that's paved from fence to fence is joined into one line" {
  row = "+".repeat(grid.columns)
  joined = join(park_of("G{row}\n" + "{row}\n".repeat(grid.rows - 2) + "P{row}"))
  expect joined.reaches_ride() and joined.loose_cells().size <= 1
}

// Line would refuse a wrong step, and `join` would then panic.
test "a thick scribble of paving is joined, and reaches the ride if it can" (seed: u32) {
  var park = park_of("G\n\n..~\n\n\n......P"), rng = random.new(seed)
  for cell in grid.all_cells {
    if cell.x > 7 or cell.y > 6 or rng.chance(0.25) { continue }
    piece: Piece = :paving(Paving.all[rng.below(3)], Direction.all.get(rng.below(6)))
    park.put(cell, piece) catch _ { continue }
  }

  expect join(park).reaches_ride() == is_connected(park)
}
