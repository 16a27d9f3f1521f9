// What to try next, judging by a day that's over.
import ./day { Day }
import ./forecast
import ./journey
import ./report
import ./spectacle { Spectacle }

// The most pressing comes first.
pub fn after(today: Day) -> List<Text> {
  tips: List<Text?> = [
    on_length(today),
    on_crowd(today),
    on_reveals(today),
    on_coins(today),
    on_standing(today),
  ]
  tips.filter_map(tip => tip)
}

fn on_length(today: Day) -> Text? {
  count = report.of(today).turned_away
  if count == 0 { return none }
  "{count.with_noun("guest was", "guests were")} turned away. Wind the line longer, so that it holds everyone."
}

fn on_crowd(today: Day) -> Text? {
  worst =
    try today.guests.flat_map(guest => guest.journey.beats).max_by(beat => beat.view.people_ahead)
  if worst.view.people_ahead <= 2 * journey.tolerable_crowd { return none }
  "Someone saw {worst.view.people_ahead} people ahead. Put hedges or tunnels where the stripe on the path turns red."
}

fn on_reveals(today: Day) -> Text? {
  spoiled = forecast.reveals(today.line).filter(it => it.surprise?.is_spoiled() != false)
  worst = try spoiled.max_by(it => it.spectacle.wonder * (100 - it.percent()))
  "The {worst.spectacle.noun} had {worst.percent()}% of its effect. Guests should first see it alone, and up close."
}

fn on_coins(today: Day) -> Text? {
  park = today.line.park
  affordable = Spectacle.all.filter(it => park.find(it) is none and it.cost <= park.coins_left())
  best = try affordable.max_by(it => it.wonder)
  "You have {park.coins_left()} coins left, which would buy the {best.noun}."
}

fn on_standing(today: Day) -> Text? {
  still =
    today.guests.flat_map(guest => guest.journey.beats.filter(beat => beat.feelings.progress == 0))
  if 2 * still.count(beat => beat.feelings.diversion > 0) >= still.size { return none }
  "Guests stand still near the ride, mostly with nothing to watch. Give them a diversion there."
}
