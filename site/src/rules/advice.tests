import ./helpers { day_of, hedged_creek, park_of, whole_day }
import ./venue { Venue }

test "there's nothing to say about a good day" {
  expect after(whole_day(park_of("G>P\n.5", budget: 25), 4)) == []
}

test "each fault is named, with its figure" {
  tips = after(whole_day(park_of("G>>>>>P\n\n\n\n1", budget: 36), 12))
  expect tips.map(tip => "{tip.cut('.').0}") == [
    "1 guest was turned away",
    "Someone saw 5 people ahead",
    "The gnome had 30% of its effect",
    "You have 23 coins left, which would buy the windmill",
    "Guests stand still near the ride, mostly with nothing to watch",
  ]
}

test "a crowd that's seen from a bridge is blamed on the bridge, at the earlier of two steps" {
  expect after(day_of(:creek, hedged_creek))[0]
    == "Someone saw 9 people ahead. That was at step 18. Guests see over hedges from that bridge, so move it, or put the line ahead in tunnel."
}

test "the first park's crowd is seen from its bridge, and not from the switchbacks" {
  tip = after(whole_day(Venue.green.starter(), Venue.green.guest_count))[0]
  expect tip.starts_with("Someone saw 19 people ahead. That was at step 10")
  expect tip.contains("Guests see over hedges from that bridge")
}
