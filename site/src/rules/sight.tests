import random
import ./helpers { at, bare_park, clicked, night_of, park_of, spot }
import ./line { Level }

// The names of the spectacles that can be seen from the top left corner.
fn seen(drawing: Str, level: Level = :ground) -> List<Text> {
  view = look(park_of("{drawing}\n\nGP"), spot(0, 0, level), [])
  view.spectacles.map(sighting => "{sighting.spectacle.name}")
}

test "sight reaches five cells, or seven from a bridge" {
  expect seen("+....12.3") == ["gnome"]
  expect seen("O....1.23", :deck) == ["gnome", "balloons"]
}

test "hedges and tunnels hide things, but not from a bridge" {
  expect seen("+1#2\no\n3") == ["gnome"]
  expect seen("O1#2\no\n3", :deck) == ["gnome", "balloons", "fountain"]
  expect seen("O1#2\no\n3", :beneath) == ["gnome"]
}

test "a tree hides things even from a bridge, and water hides nothing" {
  expect seen("OT1\n~\n2", :deck) == ["balloons"]
}

test "nobody peeks between two hedges that meet at a corner" {
  expect seen("+#\n#1") == []
  expect seen("+.\n.1") == ["gnome"]
}

test "a tunnel shows nothing at all" {
  park = park_of("oo1R\nG+P")
  expect look(park, spot(0, 0, :tunnel), [spot(1, 0, :tunnel), spot(1, 1)])
    == View { lighting: :tunnel }
}

test "only the people who can be seen are counted" {
  park = park_of("G+o+\n#..P\n+RR.\nO")
  view = look(park, spot(0, 0), [
    spot(1, 0), spot(2, 0, :tunnel), spot(3, 0), spot(0, 2), spot(0, 3, :deck),
  ])
  expect view.people_ahead == 2
}

test "the ride is as near as its nearest part in view" {
  expect look(park_of("G..RR\nP"), spot(0, 0), []).ride_distance_squared == 9
  expect look(park_of("G.#RR\nP"), spot(0, 0), []).ride_distance_squared is none
}

// Slides along the line in steps so small that they land on every corner that it brushes.
fn slides_over(cell: Cell, a: Cell, b: Cell) -> Bool {
  (dx, dy) = (b.x - a.x, b.y - a.y)
  steps = 2 * max(dx.abs(), 1) * max(dy.abs(), 1)
  for i in 0..=steps {
    (off_x, off_y) = ((a.x - cell.x) * steps + dx * i, (a.y - cell.y) * steps + dy * i)
    if 2 * off_x.abs() <= steps and 2 * off_y.abs() <= steps { return true }
  }

  false
}

test "a cell is in the way just when the line of sight touches it" (a: Cell, b: Cell) {
  for cell in grid.all_cells {
    expect is_between(cell, a, b) == (cell != a and cell != b and slides_over(cell, a, b))
  }
}

// Between them, the four corners have a line of every slope and length that fits the park.
test "a cell is in the way just when the line of sight touches it, at every slope and length" {
  a = at(each(0, grid.columns - 1), each(0, grid.rows - 1))
  for b in grid.all_cells {
    for cell in grid.all_cells {
      expect is_between(cell, a, b) == (cell != a and cell != b and slides_over(cell, a, b))
    }
  }
}

test "distance is measured straight, and the range is a circle" {
  park = park_of("G....1\n.....2\n\n....3\n....4\nP")
  expect look(park, spot(0, 0), []).spectacles == [
    Sighting { spectacle: :gnome, distance_squared: 25 },
    Sighting { spectacle: :fountain, distance_squared: 25 },
  ]

  expect look(park, spot(3, 1), []).spectacles.map(it => it.distance_squared) == [5, 4, 5, 10]
}

test "a bridge isn't shaded as hidden when the people on it can be seen over a hedge" {
  park = park_of("G#O#+P")
  expect look(park, spot(0, 0), [spot(2, 0, :deck)]).people_ahead == 1
  expect can_see_cell(park, spot(0, 0), at(2, 0)) and not can_see_cell(park, spot(0, 0), at(4, 0))
}

// The cells that are lit, apart from those that always are.
fn pool(park: Park) -> List<Cell> {
  grid.all_cells.filter(cell => is_lit(park, cell) and not is_lit(Park(park.plot), cell))
}

test "a lamp lights 21 cells, and a hedge casts a shadow" {
  var park = bare_park(:night)
  park = clicked(park, :post(:lamp), [at(6, 7)])
  whole = pool(park)
  park = clicked(park, :hedge, [at(6, 6)])
  expect whole.size == 21 and pool(park).size == 16
  expect whole.filter(cell => not is_lit(park, cell))
    == [at(5, 5), at(6, 5), at(7, 5), at(5, 6), at(7, 6)]
}

test "the gate, the platform and the ride are always lit, and light nothing else" {
  park = bare_park(:night)
  expect grid.all_cells.filter(cell => is_lit(park, cell))
    == [at(12, 0), at(13, 0), at(11, 1), at(12, 1), at(13, 1), at(2, 10)]
}

test "a guest sees out from an unlit step, but only sees what's lit" {
  park = night_of("G+++++P\n.1..2.*")
  expect look(park, spot(1, 0), [spot(2, 0), spot(3, 0), spot(4, 0), spot(6, 0)]) == View {
    spectacles: [Sighting { spectacle: :balloons, distance_squared: 10 }],
    people_ahead: 2,
    lighting: :unlit,
  }
}

test "a tunnel beside a lamp is just as it is by day" {
  park = night_of("GoP\n.*")
  expect not is_lit(park, at(1, 0))
  expect look(park, spot(1, 0, :tunnel), [spot(2, 0)]) == View { lighting: :tunnel }
}

test "the light falls where a plain model of a drawing puts it" (seed: u32) {
  var rng = random.new(seed), drawing = "G8PR"
  for _ in 0..6 {
    drawing.push('\n')
    for _ in 0..8 { drawing.push("........*#T~+oO"[rng.below(15)]) }
  }

  (park, rows) = (night_of(drawing), drawing.lines())
  marks = Map.of(grid.all_cells, it => (it, rows.get(it.y)?.bytes.get(it.x) else '.'))
  sources = grid.all_cells.filter(it => marks.get(it) is some('*' | '8'))
  walls = grid.all_cells.filter(it => marks.get(it) is some('#' | 'T' | 'o'))
  for cell, mark in marks {
    is_reached = sources.any(source => {
      (across, down) = ((source.x - cell.x).abs(), (source.y - cell.y).abs())
      max(across, down) <= 2
        and across + down < 4
        and walls.all(wall => wall == cell or not slides_over(wall, source, cell))
    })

    expect is_lit(park, cell) == (mark is ('G' | 'P' | 'R') or (is_reached and mark != 'o'))
  }
}

test "a placard hides nothing, gives no light and isn't a spectacle" {
  expect seen("+!1") == ["gnome"] and pool(night_of("G+P\n.!")).is_empty()
  expect pool(night_of("G+P\n*!")) == pool(night_of("G+P\n*."))
}
