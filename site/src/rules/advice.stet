// What to try next, judging by a day that's over.
import ./day { Day }
import ./forecast
import ./journey
import ./line { Level, Spot }
import ./report { Stars }
import ./spectacle { Spectacle }

// A day that earns every star gets no tips.
pub fn is_wanted(stars: Stars) -> Bool { stars < 3 }

// The most pressing comes first.
pub fn after(today: Day) -> List<Text> {
  tips: List<Text?> = [
    on_length(today),
    on_crowd(today),
    on_reveals(today),
    on_coins(today),
    on_standing(today),
  ]
  tips.filter_map(tip => tip)
}

fn on_length(today: Day) -> Text? {
  count = report.of(today).turned_away
  if count == 0 { return none }
  "{count.with_noun("guest was", "guests were")} turned away. Wind the line longer, so that it holds everyone."
}

// How many people a guest saw ahead, and from where. `position` counts spots from the gate.
pub data Glimpse { people: Size, position: Size, spot: Spot }

// The day's biggest crowd, if it's big enough for a tip.
pub fn worst_crowd(today: Day) -> Glimpse? {
  claim (result is not none) == any guest in today.guests {
    any beat in guest.journey.beats { beat.view.people_ahead >= 5 }
  }

  // A guest really saw that many from there.
  claim if result is some(worst) {
    today.line.spots.get(worst.position) == worst.spot and any guest in today.guests {
      any beat in guest.journey.beats {
        beat.position == worst.position and beat.view.people_ahead == worst.people
      }
    }
  }

  // Nobody saw more, or saw as many from nearer the gate.
  claim if result is some(worst) {
    every guest in today.guests {
      every beat in guest.journey.beats {
        beat.view.people_ahead <= worst.people
          and (beat.view.people_ahead < worst.people or beat.position >= worst.position)
      }
    }
  }

  beats = today.guests.flat_map(guest => guest.journey.beats)
  worst = try beats.max_by(beat => (beat.view.people_ahead, -beat.position))
  if not journey.is_big_crowd(worst.view.people_ahead) { return none }
  Glimpse {
    people: worst.view.people_ahead,
    position: worst.position,
    spot: today.line.spots[worst.position],
  }
}

fn on_crowd(today: Day) -> Text? {
  worst = try worst_crowd(today)
  "Someone saw {worst.people} people ahead. That was at step {worst.position + 1}, marked on the park. {remedy(worst.spot.level)}"
}

table remedy(level: Level) -> Str {
  :deck => "Guests see over hedges from that bridge, so move it, or put the line ahead in tunnel."
  else  => "Hide the line ahead with hedges or tunnels."
}

fn on_reveals(today: Day) -> Text? {
  reveals = forecast.reveals(today.line)
  if reveals.filter(it => not it.is_lit).max_by(it => it.spectacle.cost) is some(dearest) {
    return "Light the {dearest.spectacle.noun}. Nobody can see it in the dark, so put a lamp near it."
  }

  spoiled = reveals.filter(it => it.surprise?.is_spoiled() != false)
  worst = try spoiled.max_by(it => it.spectacle.wonder * (100 - it.percent()))
  "The {worst.spectacle.noun} had {worst.percent()}% of its effect. Guests should first see it alone, and up close."
}

fn on_coins(today: Day) -> Text? {
  park = today.line.park
  affordable = Spectacle.all.filter(it => park.find(it) is none and it.cost <= park.coins_left())
  best = try affordable.max_by(it => it.wonder)
  "You have {park.coins_left()} coins left, which would buy the {best.noun}."
}

fn on_standing(today: Day) -> Text? {
  still =
    today.guests.flat_map(guest => guest.journey.beats.filter(beat => beat.feelings.progress == 0))
  if 2 * still.count(beat => beat.feelings.diversion > 0) >= still.size { return none }
  "Guests stand still near the ride, mostly with nothing to watch. Give them a diversion there."
}
