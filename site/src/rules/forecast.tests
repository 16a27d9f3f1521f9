import ./helpers { first_night, volcano_night, whole_day, winner }
import ./park { Park }
import ./railings
import ./sketch
import ./venue { Venue }

test "every guest is surprised at the spot that was forecast" {
  for venue in Venue.all {
    park = sketch.build(venue.plot(), winner(venue))
    for guest in whole_day(park, 8).guests {
      trip = guest.journey
      for it in reveals(railings.join(park)) {
        surprise = trip.surprises.get(it.spectacle)
        expect surprise.map(felt => trip.beats[felt.beat].position) == it.surprise?.beat
      }
    }
  }
}

// Each spectacle that's seen, with its step and its percentage.
fn seen_in(park: Park) -> List<(Spectacle, Int, Int)> {
  reveals(railings.join(park))
    .filter_map(it => (it.spectacle, (try it.surprise).beat + 1, it.percent()))
}

test "at night, only the spectacles that are lit are revealed" {
  expect reveals(railings.join(first_night(0))).map(it => it.is_lit) == [false, false, false]
  expect seen_in(first_night(0)) == []
  expect seen_in(first_night(3)) == [(:gnome, 1, 55), (:windmill, 4, 80), (:fountain, 10, 30)]
  expect seen_in(volcano_night()) == [(:dragon, 2, 30), (:volcano, 8, 30)]
}
