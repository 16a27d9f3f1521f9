import ./helpers { whole_day, winner }
import ./railings
import ./sketch
import ./venue { Venue }

test "every guest is surprised at the spot that was forecast" {
  for venue in Venue.all {
    park = sketch.build(venue.plot(), winner(venue))
    for guest in whole_day(park, 8).guests {
      trip = guest.journey
      for it in reveals(railings.join(park)) {
        surprise = trip.surprises.get(it.spectacle)
        expect surprise.map(felt => trip.beats[felt.beat].position) == it.surprise?.beat
      }
    }
  }
}
