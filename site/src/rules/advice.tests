import ./helpers { park_of, whole_day }

test "there's nothing to say about a good day" {
  expect after(whole_day(park_of("G>P\n.5", budget: 25), 4)) == []
}

test "each fault is named, with its figure" {
  tips = after(whole_day(park_of("G>>>>>P\n\n\n\n1", budget: 36), 12))
  expect tips.map(tip => "{tip.cut('.').0}") == [
    "1 guest was turned away",
    "Someone saw 5 people ahead",
    "The gnome had 30% of its effect",
    "You have 23 coins left, which would buy the windmill",
    "Guests stand still near the ride, mostly with nothing to watch",
  ]
}
