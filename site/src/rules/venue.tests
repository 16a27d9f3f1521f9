import ./helpers { bare_night, click, first_night, orchard_night, volcano_night, whole_day, winner }
import ./report

test "every venue can be won within its budget" {
  for venue in Venue.all {
    day = whole_day(sketch.build(venue.plot(), winner(venue)), venue.guest_count)
    expect report.of(day).stars(venue.target) == 3
  }
}

test "the first park can open as it stands, but earns nothing" {
  day = whole_day(Venue.green.starter(), Venue.green.guest_count)
  expect day.line.spare_cells().is_empty()
  expect report.of(day).stars(Venue.green.target) == 0
}

// The score, how many prefer the queue, and how many are turned away.
fn outcome(park: Park, venue: Venue = :green) -> (Int, Int, Int) {
  tally = report.of(whole_day(park, venue.guest_count))
  (tally.queue_mood else panic("nobody rode"), tally.fans, tally.turned_away)
}

test "lamps on the first park's spectacles help, and one on its pen hurts" {
  expect [0, 3, 4].map(lamps => outcome(first_night(lamps))) == [(38, 0, 0), (54, 6, 0), (49, 4, 0)]
  expect outcome(Venue.green.starter()) == (43, 6, 0)
  expect whole_day(first_night(0), 24).guests.all(guest => guest.journey.surprises.is_empty())
}

test "a dragon in the dark counts for nothing, until the volcano lights it" {
  var park = bare_night()
  click(edit park, :spectacle(:dragon), [(6, 6)])
  expect whole_day(park, 24).guests == whole_day(bare_night(), 24).guests
  expect outcome(park).0 == 40 and outcome(volcano_night()) == (55, 6, 1)
}

test "the night has its own targets, and the orchard's can be met" {
  expect Venue.all.map(venue => venue.target_at(:night)) == [86, 84, 78]
  expect Venue.all.map(venue => venue.target_at(:day)) == [80, 78, 72]
  expect orchard_night().coins_left() == 1 and outcome(orchard_night(), :orchard) == (90, 32, 0)
}
