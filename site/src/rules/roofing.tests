import ./helpers { at, draw, stroke_of, switchbacks, whole_day }
import ./line { Level }
import ./park { Park }
import ./railings
import ./report
import ./trail_helpers { cells_of }
import ./venue { Venue }

// The steps of the line that are at this level, with the gate as step 1.
fn steps_at(park: Park, level: Level) -> List<Int> {
  var steps = List<Int>()
  for i, spot in railings.join(park).spots {
    if spot.level == level { steps.push(i + 1) }
  }

  steps
}

test "a tunnel across the first park's pen roofs it, and doesn't rebuild it" {
  var park = Venue.green.starter()
  draw(edit park, :tunnel, each([(8, 3), (8, 1)], [(8, 1), (8, 3)]))
  expect cells_of(park) == cells_of(Venue.green.starter()) and cells_of(park).size == 39
  expect steps_at(park, :tunnel) == [3, 14, 26, 31, 36] and park.coins_left() == 139
  day = report.of(whole_day(park, Venue.green.guest_count))
  expect day.queue_mood == 49 and day.fans == 6
}

test "a bridge across three rows raises each of them" {
  var park = Park(Venue.green.plot())
  draw(edit park, :path, switchbacks)
  draw(edit park, :bridge, [(5, 8), (5, 6)])
  expect cells_of(park) == stroke_of(:path, switchbacks).trail and cells_of(park).size == 31
  expect steps_at(park, :deck) == [6, 13, 20] and park.coins_left() == 199
}

test "a tunnel that leaves the line is a detour" {
  var park = Park(Venue.green.plot())
  draw(edit park, :path, [(2, 10), (2, 5), (11, 5), (11, 1)])
  draw(edit park, :tunnel, [(5, 5), (5, 7), (7, 7), (7, 5)])
  expect cells_of(park).size == 23 and steps_at(park, :tunnel) == [9, 10, 11, 12, 13, 14, 15]
  expect railings.join(park).spare_cells() == [at(6, 5)] and park.coins_left() == 197
}

// A line that crosses itself at (5, 7).
fn looped() -> Park {
  var park = Park(Venue.green.plot())
  draw(edit park, :bridge, [(5, 7)])
  draw(edit park, :path, [(2, 10), (2, 7), (7, 7), (7, 9), (5, 9), (5, 5), (11, 5), (11, 1)])
  park
}

test "a piece that would undo a crossing isn't built" {
  var park = looped()
  draw(edit park, :bridge, [(4, 7)])
  expect cells_of(park) == cells_of(looped()) and cells_of(park).size == 27
  expect park.coins_left() == 208
  (built, _) = each(stroke_of(:bridge, [(5, 8)]), stroke_of(:tunnel, [(5, 7)])).applied_to(park)
  expect cells_of(built).size == 27 and built == park
}
