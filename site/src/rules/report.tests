import ./helpers { day_at, park_of, whole_day }

fn stars_for(fans: Size, queue_mood: Int) -> Int {
  Report { guest_count: 10, finished: 10, fans, turned_away: 0, queue_mood, ride_mood: 60 }.stars(
    80
  )
}

test "the stars are for half the guests, for all of them, and for the target" {
  expect [4, 5, 9, 10].map(fans => stars_for(fans, 79)) == [0, 1, 1, 2]
  expect [9, 10].map(fans => stars_for(fans, 80)) == [1, 3]
}

test "there are no averages until someone has been on the ride" {
  today = of(day_at(park_of("G>P"), 3))
  expect today.finished == 0 and today.queue_mood is none and today.ride_mood is none
}

test "those who were turned away are left out of the averages" {
  today = of(whole_day(park_of("G>P"), 10))
  expect today.finished == 7 and today.turned_away == 3

  // The seven rate the ride 60, 64, 58, 52, 66, 60 and 64.
  expect today.ride_mood == 61
}

test "the mood along the line averages everyone who stood there" {
  // A step is worth 3, and 2 fades. The gnome gives the first guest 90, and the second 117.
  day = whole_day(park_of("GP\n#1"), 2)
  expect day.line.spots.map(spot => moods_along(day).get(spot)) == [501, (592 + 619) / 2]
}
