import ./helpers {
  at, bare_park, clicked, dragged, first_night, orchard_night, volcano_night, whole_day, winner,
  with_placards,
}
import ./journey
import ./report
import ./sight

test "every venue can be won within its budget" {
  for venue in Venue.all {
    day = whole_day(sketch.build(venue.plot(), winner(venue)), venue.guest_count)
    expect report.of(day).stars(venue.target) == 3
  }
}

test "the first park can open as it stands, but earns nothing" {
  day = whole_day(Venue.green.starter(), Venue.green.guest_count)
  expect day.line.loose_cells().is_empty()
  expect report.of(day).stars(Venue.green.target) == 0
}

// The score, how many prefer the queue, and how many are turned away.
fn outcome(park: Park, venue: Venue = :green) -> (Int, Int, Int) {
  tally = report.of(whole_day(park, venue.guest_count))
  (tally.queue_mood else panic("nobody rode"), tally.fans, tally.turned_away)
}

test "lamps on the first park's spectacles help, and one on its pen hurts" {
  expect [0, 3, 4].map(lamps => outcome(first_night(lamps))) == [(38, 0, 0), (54, 6, 0), (49, 4, 0)]
  expect outcome(Venue.green.starter()) == (43, 6, 0)
  expect whole_day(first_night(0), 24).guests.all(guest => guest.journey.surprises.is_empty())
}

test "a dragon in the dark counts for nothing, until the volcano lights it" {
  var park = bare_park(:night)
  park = clicked(park, :spectacle(:dragon), [at(6, 6)])
  expect whole_day(park, 24).guests == whole_day(bare_park(:night), 24).guests
  expect outcome(park).0 == 40 and outcome(volcano_night()) == (55, 6, 1)
}

test "the night has its own targets, and the orchard's can be met" {
  expect Venue.all.map(venue => venue.target_at(:night)) == [86, 84, 78]
  expect Venue.all.map(venue => venue.target_at(:day)) == [80, 78, 72]
  expect orchard_night().coins_left() == 1 and outcome(orchard_night(), :orchard) == (90, 32, 0)
}

// Mabel never has to stand still, so she has one beat for each step. The gate is step 1.
fn mabel_at(park: Park, steps: [Int]) -> List<Int> {
  beats = whole_day(park, 24).guests[0].journey.beats
  steps.map(step => journey.points(beats[step - 1].mood))
}

fn steps_cheered(park: Park) -> List<Int> {
  beats = whole_day(park, 24).guests[0].journey.beats
  beats.filter(beat => beat.cheers > 0).map(beat => beat.position + 1)
}

test "a placard lifts a guest as they come within two cells" {
  expect outcome(bare_park()) is (42, 0, _)
  park = with_placards([at(6, 7)])
  expect mabel_at(park, [8, 9, 10, 11]) == [51, 56, 56, 56] and steps_cheered(park) == [9]
  expect outcome(park) is (45, 1, _)
}

test "placards that are just too far off cheer nobody" {
  park = with_placards([at(6, 8), at(0, 3)])
  expect park.coins_left() == 215 and outcome(park).0 == 42
  expect whole_day(park, 24).guests == whole_day(bare_park(), 24).guests
}

test "a placard that the line passes twice only cheers the first time" {
  var park = Park(Venue.green.plot())
  park =
    dragged(park, :pave(:path), [at(2, 10), at(2, 5), at(6, 5), at(6, 9), at(11, 9), at(11, 1)])
  expect outcome(park).0 == 37
  park = clicked(park, :post(:placard), [at(4, 8)])
  expect mabel_at(park, List.filled_by(22, i => i + 1)) == [50] + List.filled(21, 55)
  expect outcome(park) is (41, 1, _)
}

test "three placards cheer a guest, and a fourth does nothing" {
  (park, coins) = each(
    (with_placards([at(4, 9), at(6, 7), at(9, 3)]), 211),
    (with_placards([at(4, 9), at(6, 7), at(9, 3), at(12, 3)]), 207),
  )
  expect steps_cheered(park) == [1, 9, 12] and mabel_at(park, [1, 9, 12]) == [55, 60, 65]
  expect outcome(park) is (51, 5, _) and park.coins_left() == coins
}

test "two placards at once count as two" {
  park = with_placards([at(6, 7), at(6, 3)])
  expect mabel_at(park, [8, 9]) == [51, 61] and outcome(park) is (48, 2, _)
}

test "at night a placard cheers nobody until it's lit" {
  var park = with_placards([at(6, 7)], :night)
  expect whole_day(park, 24).guests == whole_day(bare_park(:night), 24).guests
  park = clicked(park, :post(:lamp), [at(6, 6)])
  expect mabel_at(park, [8, 9]) == [48, 54] and outcome(park) is (44, 1, _)
  park = clicked(park, :erase, [at(6, 7)])
  expect outcome(park).0 == 41
}

test "a placard that's hidden waits until it's seen from within two cells" {
  var hedged = with_placards([at(6, 7)]), roofed = with_placards([at(6, 7)])
  hedged = clicked(hedged, :hedge, [at(5, 6)])
  expect steps_cheered(hedged) == [10]
  hedged = clicked(hedged, :hedge, [at(6, 6)])
  expect steps_cheered(hedged) == []
  hedged = clicked(hedged, :pave(:bridge), [at(7, 5)])
  expect steps_cheered(hedged) == [11]

  roofed = clicked(roofed, :pave(:tunnel), [at(5, 5), at(6, 5)])
  expect steps_cheered(roofed) == [11]
  roofed = clicked(roofed, :pave(:tunnel), [at(7, 5)])
  expect steps_cheered(roofed) == []
}

const green_night = """
  .....>v.*.....
  >>>>e^>ev.#...
  ^..#16.v<5>^..
  ^.....*>>>^...
  ^.!...........
  ^*....!.......
  ^#..4.........
  ^<<<*.........
  .!>n7.........
  ..^<..........
  .8.^..........
  """

const creek_night = """
  ..............
  .........*....
  ...!..!..5>...
  ....*.>eE>^...
  ...!>>^#......
  ....^<6.......
  ..*>s^........
  .7>^vn.*......
  .>nvw^........
  .n1>s^3.......
  ..8.>^*.......
  """

test "Teacup Green and Molehill Creek can each earn three stars at night" {
  (venue, drawing, steps, unlit, coins, score, fans) = each(
    (Venue.green, green_night, 35, 13, 33, 95, 24),
    (Venue.creek, creek_night, 31, 0, 2, 94, 28),
  )
  park = sketch.build(venue.plot(:night), drawing)
  day = whole_day(park, venue.guest_count)
  expect day.line.spots.size == steps and park.coins_left() == coins
  expect day.line.spots.count(spot => sight.lighting_at(park, spot) == :unlit) == unlit
  expect outcome(park, venue) == (score, fans, 0)
  expect report.of(day).stars(venue.target_at(:night)) == 3
}
