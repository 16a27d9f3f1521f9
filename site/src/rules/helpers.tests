import ./day { Day }
import ./grid { Cell }
import ./line { Level, Spot }
import ./park { Park, Paving, Plot, Time }
import ./railings
import ./sketch
import ./tools { Stroke, Tool }
import ./venue { Venue }

pub fn at(x: Int, y: Int) -> Cell { grid.cell_at(x, y) else panic("that's beyond the fence") }

pub fn spot(x: Int, y: Int, level: Level = :ground) -> Spot { Spot { cell: at(x, y), level } }

pub fn park_of(drawing: Str, budget: Size = 1000) -> Park {
  sketch.build(sketch.read_plot(drawing, budget) else panic("it needs a G and a P"), drawing)
}

pub fn night_of(drawing: Str) -> Park {
  sketch.build(Plot { ..park_of(drawing).plot, time: :night }, drawing)
}

// One drag of the tool, from corner to corner. With only one corner, it's a click.
pub fn stroke_of(tool: Tool, corners: [Cell]) -> Stroke {
  var stroke = Stroke(tool, corners[0])
  for corner in corners[1..] { stroke.drag_to(corner) }
  stroke
}

// The park after that drag.
pub fn dragged(park: Park, tool: Tool, corners: [Cell]) -> Park {
  stroke_of(tool, corners).applied_to(park).0
}

// The park after a separate click on each of these cells.
pub fn clicked(park: Park, tool: Tool, cells: [Cell]) -> Park {
  var built = copy park
  for cell in cells { built = dragged(built, tool, [cell]) }
  built
}

// A way of 19 steps across Teacup Green.
pub const bare_line: List<Cell> = [at(2, 10), at(2, 5), at(11, 5), at(11, 1)]

// That line, on a cleared plot.
pub fn bare_park(time: Time = :day) -> Park {
  dragged(Park(Venue.green.plot(time)), :pave(:path), bare_line)
}

// The bare line, with a placard on each of these cells.
pub fn with_placards(cells: [Cell], time: Time = :day) -> Park {
  clicked(bare_park(time), :post(:placard), cells)
}

// A way across Teacup Green, with three rows side by side.
pub const switchbacks: List<Cell> = [
  at(2, 10), at(2, 8), at(8, 8), at(8, 7), at(2, 7), at(2, 6), at(8, 6), at(8, 5), at(11, 5),
  at(11, 1),
]

// A way through the same cells that runs across those rows.
pub const crosswise: List<Cell> = [
  at(2, 10), at(2, 6), at(3, 6), at(3, 8), at(4, 8), at(4, 6), at(5, 6), at(5, 8), at(6, 8),
  at(6, 6), at(7, 6), at(7, 8), at(8, 8), at(8, 5), at(11, 5), at(11, 1),
]

// A park for generated inputs. The extras are clicked first, and then paving is dragged from the
// gate to each corner in turn, and on to the platform. The line may stop short.
pub fn zigzag_park(corners: [(Paving, Cell)], extras: [(Tool, Cell)]) -> Park {
  var park = park_of("G\n\n\n\n\n.....PR"), from = park.plot.gate
  for (tool, cell) in extras { park = clicked(park, tool, [cell]) }
  for (kind, to) in corners + [(Paving.path, park.plot.platform)] {
    park = dragged(park, :pave(kind), [from, to])
    from = to
  }

  park
}

pub fn day_at(park: Park, guest_count: Size) -> Day {
  day.open(railings.join(park), guest_count) else panic("the line stops short")
}

pub fn whole_day(park: Park, guest_count: Size) -> Day {
  var today = day_at(park, guest_count)
  today.finish()
  today
}

// A layout for each venue that earns all three stars.
pub fn winner(venue: Venue) -> Text {
  match venue {
    :green => """
      ..........#...
      ...#.>>s4>>...
      ...#.^8v.n....
      ....>n#>e^....
      ....^##5.#....
      ...#^<<.vw<...
      ....#.^#s.^...
      .2>>v#n<<.^...
      .#^7s.#1##^...
      ..^#>>>>>>^...
      ...6#...#.....
      """
    :creek => """
      ..........#...
      ..>>>v...#....
      ..^##v........
      ##^<1v...#>^..
      ...n#v...#^#..
      #.#^#s....^<<.
      .>>n.v..#4##^5
      .^##3>Ee>v##^.
      .^<7....#>>>^.
      8>n...........
      """
    :orchard => """
      .......#.#....
      ...<<#........
      ....n<<.v<..#.
      ...#..^<<^....
      ......#.8^....
      ..>>e>>s.n....
      ..^..#.>>^.#..
      #.^<<<.2.6....
      ...#.n<<w<....
      ......1#.^<w..
      .......#..4..#
      """
  }
}

pub fn day_of(venue: Venue, drawing: Str) -> Day {
  whole_day(sketch.build(venue.plot(), drawing), venue.guest_count)
}

// A line at Molehill Creek that's well hedged, but is seen from its bridge.
pub const hedged_creek = """
  T......~...RR.
  T......~...RR.
  ######.~~..P..
  .>>>v#..~..^..
  .^#.v#..~..^.T
  8^#7v#.~~..^5.
  .^#.v#~~...^..
  .n#.v#~....^..
  .^#.>>EE>>>^..
  .^#....~.6....
  .G#....~....TT
  """

// These light the first park's three spectacles, and the last of them lights its pen.
pub const four_lamps: List<Cell> = [at(3, 5), at(3, 8), at(12, 4), at(8, 4)]

pub fn first_night(lamps: Size) -> Park {
  clicked(Venue.green.starter(:night), :post(:lamp), four_lamps[..lamps])
}

// The bare line, where the volcano is all that lights the dragon.
pub fn volcano_night() -> Park {
  var park = bare_park(:night)
  park = clicked(park, :spectacle(:dragon), [at(6, 6)])
  clicked(park, :spectacle(:volcano), [at(8, 6)])
}

// A layout that earns all three of Wee Wheel Orchard's stars at night.
pub fn orchard_night() -> Park {
  var park = Venue.orchard.starter(:night)
  park = dragged(park, :pave(:path), [
    at(11, 10), at(9, 10), at(9, 7), at(8, 7), at(8, 8), at(7, 8), at(7, 6), at(5, 6), at(5, 5),
    at(4, 5), at(4, 8), at(3, 8), at(3, 7), at(2, 7), at(2, 6), at(1, 6), at(1, 2), at(2, 2),
    at(2, 1),
  ])
  park = clicked(park, :pave(:tunnel), [at(10, 10), at(8, 7)])
  park = clicked(park, :hedge, [at(4, 4), at(3, 5), at(1, 7)])
  park = clicked(park, :post(:lamp), [at(2, 4), at(6, 5), at(6, 9)])
  park = clicked(park, :spectacle(:volcano), [at(11, 9)])
  park = clicked(park, :spectacle(:balloons), [at(8, 10)])
  park = clicked(park, :spectacle(:dragon), [at(7, 9)])
  park = clicked(park, :spectacle(:juggler), [at(5, 7)])
  clicked(park, :spectacle(:octopus), [at(2, 5)])
}
