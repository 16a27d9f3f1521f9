// The most stars that each venue has earned.
import json { Json }
import storage
import ../rules/report { Stars }
import ../rules/venue { Venue }

// Each venue's stars are kept under its name.
data Trophies { stars: Map<Text, Stars> = Map() }
Trophies is Json

live saved = storage.slot("trophies", Trophies {})

pub live best = Map.of(Venue.all, place => (place, @saved.value.stars.get(place.name) else 0))

pub fn award(place: Venue, stars: Stars) {
  @saved.change(it => it.stars[place.name] = max(stars, it.stars.get(place.name) else 0))
}
