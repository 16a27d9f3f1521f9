import ./helpers { whole_day, winner }
import ./report

test "every venue can be won within its budget" {
  for venue in Venue.all {
    day = whole_day(sketch.build(venue.plot(), winner(venue)), venue.guest_count)
    expect report.of(day).stars(venue.target) == 3
  }
}

test "the first park can open as it stands, but earns nothing" {
  day = whole_day(Venue.green.starter(), Venue.green.guest_count)
  expect day.line.spare_cells().is_empty()
  expect report.of(day).stars(Venue.green.target) == 0
}
