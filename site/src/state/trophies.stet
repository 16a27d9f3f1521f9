// The most stars that each venue has earned, by day and at night.
import json { Json }
import storage
import ../rules/park { Time }
import ../rules/report { Stars }
import ../rules/venue { Venue }

// These are kept by `venue.save_key`.
data Trophies { stars: Map<Text, Stars> = Map() }
Trophies is Json

live saved = storage.slot("trophies", Trophies {})

pub fn best(place: Venue, time: Time) -> Stars {
  @saved.value.stars.get(venue.save_key(place, time)) else 0
}

pub fn award(place: Venue, time: Time, stars: Stars) {
  name = venue.save_key(place, time)
  @saved.change(it => it.stars[name] = max(stars, it.stars.get(name) else 0))
}
