import ./day { Day }
import ./grid { Cell }
import ./park { Park, Paving, Plot, Time }
import ./railings
import ./sketch
import ./tools { Stroke, Tool }
import ./venue { Venue }

pub fn at(x: Int, y: Int) -> Cell { grid.cell_at(x, y) else panic("that's beyond the fence") }

pub fn park_of(drawing: Str, budget: Size = 1000) -> Park {
  sketch.build(sketch.read_plot(drawing, budget) else panic("it needs a G and a P"), drawing)
}

pub fn night_of(drawing: Str) -> Park {
  sketch.build(Plot { ..park_of(drawing).plot, time: :night }, drawing)
}

pub fn click(edit park: Park, tool: Tool, cells: [(Int, Int)]) {
  for (x, y) in cells { drag(edit park, tool, at(x, y), at(x, y)) }
}

pub fn drag(edit park: Park, tool: Tool, from: Cell, to: Cell) {
  var stroke = Stroke(tool, from)
  stroke.drag_to(to)
  park = stroke.applied_to(park).0
}

// A drag from corner to corner.
pub fn stroke_of(kind: Paving, corners: [(Int, Int)]) -> Stroke {
  var stroke = Stroke(:pave(kind), at(corners[0].0, corners[0].1))
  for (x, y) in corners { stroke.drag_to(at(x, y)) }
  stroke
}

pub fn draw(edit park: Park, kind: Paving, corners: [(Int, Int)]) {
  park = stroke_of(kind, corners).applied_to(park).0
}

// A way of 19 steps across Teacup Green.
pub const bare_line: List<(Int, Int)> = [(2, 10), (2, 5), (11, 5), (11, 1)]

pub fn bare_night() -> Park { with_placards([], :night) }

// The bare line, with a placard on each of these cells.
pub fn with_placards(cells: [(Int, Int)], time: Time = :day) -> Park {
  var park = Park(Venue.green.plot(time))
  draw(edit park, :path, bare_line)
  click(edit park, :placard, cells)
  park
}

// A way across Teacup Green, with three rows side by side.
pub const switchbacks: List<(Int, Int)> = [
  (2, 10), (2, 8), (8, 8), (8, 7), (2, 7), (2, 6), (8, 6), (8, 5), (11, 5), (11, 1),
]

// A way through the same cells that runs across those rows.
pub const crosswise: List<(Int, Int)> = [
  (2, 10), (2, 6), (3, 6), (3, 8), (4, 8), (4, 6), (5, 6), (5, 8), (6, 8), (6, 6), (7, 6), (7, 8),
  (8, 8), (8, 5), (11, 5), (11, 1),
]

pub fn day_at(park: Park, guest_count: Size) -> Day {
  day.open(railings.join(park), guest_count) else panic("the line stops short")
}

pub fn whole_day(park: Park, guest_count: Size) -> Day {
  var today = day_at(park, guest_count)
  today.finish()
  today
}

// A layout for each venue that earns all three stars.
pub fn winner(venue: Venue) -> Text {
  match venue {
    :green => """
      ..........#...
      ...#.>>s4>>...
      ...#.^8v.n....
      ....>n#>e^....
      ....^##5.#....
      ...#^<<.vw<...
      ....#.^#s.^...
      .2>>v#n<<.^...
      .#^7s.#1##^...
      ..^#>>>>>>^...
      ...6#...#.....
      """
    :creek => """
      ..........#...
      ..>>>v...#....
      ..^##v........
      ##^<1v...#>^..
      ...n#v...#^#..
      #.#^#s....^<<.
      .>>n.v..#4##^5
      .^##3>Ee>v##^.
      .^<7....#>>>^.
      8>n...........
      """
    :orchard => """
      .......#.#....
      ...<<#........
      ....n<<.v<..#.
      ...#..^<<^....
      ......#.8^....
      ..>>e>>s.n....
      ..^..#.>>^.#..
      #.^<<<.2.6....
      ...#.n<<w<....
      ......1#.^<w..
      .......#..4..#
      """
  }
}

pub fn day_of(venue: Venue, drawing: Str) -> Day {
  whole_day(sketch.build(venue.plot(), drawing), venue.guest_count)
}

// A line at Molehill Creek that's well hedged, but is seen from its bridge.
pub const hedged_creek = """
  T......~...RR.
  T......~...RR.
  ######.~~..P..
  .>>>v#..~..^..
  .^#.v#..~..^.T
  8^#7v#.~~..^5.
  .^#.v#~~...^..
  .n#.v#~....^..
  .^#.>>EE>>>^..
  .^#....~.6....
  .G#....~....TT
  """

// These light the first park's three spectacles, and the last of them lights its pen.
pub const four_lamps: List<(Int, Int)> = [(3, 5), (3, 8), (12, 4), (8, 4)]

pub fn first_night(lamps: Size) -> Park {
  var park = Venue.green.starter(:night)
  click(edit park, :lamp, four_lamps[..lamps])
  park
}

// The bare line, where the volcano is all that lights the dragon.
pub fn volcano_night() -> Park {
  var park = bare_night()
  click(edit park, :spectacle(:dragon), [(6, 6)])
  click(edit park, :spectacle(:volcano), [(8, 6)])
  park
}

// A layout that earns all three of Wee Wheel Orchard's stars at night.
pub fn orchard_night() -> Park {
  var park = Venue.orchard.starter(:night)
  draw(edit park, :path, [
    (11, 10), (9, 10), (9, 7), (8, 7), (8, 8), (7, 8), (7, 6), (5, 6), (5, 5), (4, 5), (4, 8),
    (3, 8), (3, 7), (2, 7), (2, 6), (1, 6), (1, 2), (2, 2), (2, 1),
  ])
  click(edit park, :pave(:tunnel), [(10, 10), (8, 7)])
  click(edit park, :hedge, [(4, 4), (3, 5), (1, 7)])
  click(edit park, :lamp, [(2, 4), (6, 5), (6, 9)])
  click(edit park, :spectacle(:volcano), [(11, 9)])
  click(edit park, :spectacle(:balloons), [(8, 10)])
  click(edit park, :spectacle(:dragon), [(7, 9)])
  click(edit park, :spectacle(:juggler), [(5, 7)])
  click(edit park, :spectacle(:octopus), [(2, 5)])
  park
}
