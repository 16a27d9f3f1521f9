// A guest's review. The wording varies from guest to guest, but each fact in it comes from their
// journey.
import ./day
import ./guest { Guest }
import ./journey { Beat, Journey, Temperament }
import ./spectacle { Spectacle }

pub data Review { stars: Int, headline: Text, body: Text }

// This is none for a guest who has yet to reach the gate.
pub fn write(guest: Guest, ride: Str) -> Review? {
  if guest.status == :expected { return none }
  if guest.status == :turned_away {
    body = "The line was backed up to the gate, so I was sent away. I'd have loved to wait. Please make it longer."
    return Review { stars: 1, headline: "Couldn't even queue", body }
  }

  (trip, voice) = (guest.journey, guest.number)
  stars = stars_for(journey.points(trip.average_mood()))
  sentences: List<Text?> = [
    on_best_sight(trip, voice),
    on_spoiled_sight(trip, voice),
    on_crowd(trip, voice),
    on_standing(trip, voice),
    on_darkness(trip, voice),
    verdict(guest, ride),
  ]
  Review {
    stars,
    headline: headline(trip.temperament, stars),
    body: sentences.filter_map(it => it).join(" "),
  }
}

table stars_for(points: Int) -> Int {
  80..=100 => 5
  65..=79  => 4
  50..=64  => 3
  30..=49  => 2
  else     => 1
}

table headline(temperament: Temperament, stars: Int) -> Str {
  :easygoing | 5 => "Could have stayed all week"
  :easygoing | 4 => "A lovely way to get nowhere"
  :easygoing | 3 => "Perfectly pleasant standing"
  :easygoing | 2 => "I don't like to complain"
  :easygoing | _ => "I have never complained before"
  :toddler   | 5 => "AGAIN! AGAIN! AGAIN!"
  :toddler   | 4 => "Better than a biscuit"
  :toddler   | 3 => "Are we there yet"
  :toddler   | 2 => "Carry me"
  :toddler   | _ => "I lay down and screamed"
  :counter   | 5 => "I forgot to count"
  :counter   | 4 => "The numbers add up"
  :counter   | 3 => "Within tolerance"
  :counter   | 2 => "I did the arithmetic, sadly"
  :counter   | _ => "See the attached spreadsheet"
  :critic    | 5 => "A masterpiece of the form"
  :critic    | 4 => "An assured, mature queue"
  :critic    | 3 => "Sags in the second act"
  :critic    | 2 => "Derivative of the post office"
  :critic    | _ => "A line, in the worst sense"
  :daredevil | 5 => "Hold on to the railings!"
  :daredevil | 4 => "Some serious corners"
  :daredevil | 3 => "Could use a loop"
  :daredevil | 2 => "Top speed: shuffle"
  :daredevil | _ => "My pulse has stopped"
}

fn one_of(voice: Size, wordings: [Text]) -> Text { wordings[voice % wordings.size] }

fn seconds(beats: Int) -> Text { (beats * day.beat_ms / 1000).with_noun("second", "seconds") }

fn on_best_sight(trip: Journey, voice: Size) -> Text? {
  if trip.surprises.is_empty() and trip.beats.any(beat => beat.cheers > 0) {
    return one_of(voice, [
      "A placard said that we were nearly there, and I believed it.",
      "The highlight was a placard.",
      "I read a placard, and dared to hope.",
    ])
  }

  if trip.surprises.is_empty() {
    return one_of(voice, [
      "There was nothing to look at.",
      "The highlight was a rope.",
      "I saw no sights, unless you count railings.",
    ])
  }

  (spectacle, surprise) =
    try trip.sights().filter(sight => not sight.1.is_spoiled()).max_by(sight => sight.1.joy)
  before: read Beat? = trip.beats.get(surprise.beat - 1)
  noun = spectacle.noun
  setup = if before?.view.lighting == :tunnel {
    "We came out of a tunnel and there was the {noun}!"
  } else if before?.view.lighting == :unlit {
    "We'd been in the dark, and there was the {noun}, all lit up!"
  } else {
    one_of(voice, [
      "Suddenly, the {noun}!",
      "Nobody warned me about the {noun}.",
      "The {noun} came out of nowhere.",
    ])
  }

  "{setup} {gush(spectacle)}"
}

table gush(spectacle: Spectacle) -> Str {
  :gnome    => "I feel that he understood me."
  :balloons => "I've named all four balloons."
  :fountain => "The water goes up, and then it comes down."
  :windmill => "It goes round more than the ride does."
  :juggler  => "Three balls, and only two hands."
  :octopus  => "All those arms, and never off the beat."
  :dragon   => "How does a shrub breathe fire?"
  :volcano  => "I didn't need those eyebrows anyway."
}

fn on_spoiled_sight(trip: Journey, voice: Size) -> Text? {
  (spectacle, surprise) =
    try trip.sights().filter(sight => sight.1.is_spoiled()).max_by(sight => sight.0.wonder)
  noun = spectacle.noun
  if surprise.rivals > 0 {
    one_of(voice, [
      "The {noun} turned up along with something else, and I didn't know where to look.",
      "The {noun} deserved a moment to itself.",
    ])
  } else {
    one_of(voice, [
      "I spotted the {noun} from miles off, which spoiled it.",
      "The {noun} was a speck when I first saw it.",
    ])
  }
}

fn on_crowd(trip: Journey, voice: Size) -> Text {
  most = trip.beats.map(beat => beat.view.people_ahead).max() else 0
  if most <= journey.tolerable_crowd {
    return one_of(voice, [
      "I never saw a crowd.",
      "It always felt as if I was nearly next.",
      "Was there even anyone else there?",
    ])
  }

  if not journey.is_big_crowd(most) { return "I once saw {most} people ahead, but I got over it." }

  one_of(voice, [
    "At one point I could see {most} people ahead of me, and something in me died.",
    "I counted {most} heads in front of mine. I know the backs of them all.",
    "I wish I had never seen those {most} people ahead.",
    "There were {most} people ahead, in plain view.",
  ])
}

fn on_standing(trip: Journey, voice: Size) -> Text? {
  still = trip.beats.count(beat => beat.feelings.progress == 0)
  watching = trip.beats.filter(beat => beat.feelings.diversion > 0)
  if still < 10 { return none }
  if 2 * watching.size >= still
      and journey.diversion_in(watching[watching.size / 2].view) is some(spectacle) {
    return "I stood still for {seconds(still)}, but there was the {spectacle.noun} to watch."
  }

  if trip.prefers_queue() {
    return "We stood still for {seconds(still)}, and I hardly minded."
  }

  one_of(voice, [
    "I stood still for {seconds(still)}, and aged.",
    "For {seconds(still)} we didn't move at all.",
  ])
}

fn on_darkness(trip: Journey, voice: Size) -> Text? {
  dark = trip.beats.count(beat => beat.view.is_dark())
  if dark < 20 { return none }
  grumble = if trip.beats.any(beat => beat.view.lighting == :unlit) {
    "I spent {seconds(dark)} in the dark. Are lamps so very dear?"
  } else {
    "{seconds(dark)} of tunnel is too much tunnel."
  }

  one_of(voice, ["After {seconds(dark)} in the dark, I am part mole.", grumble])
}

fn verdict(guest: Guest, ride: Str) -> Text {
  if guest.status == :waiting { return "Posted from the line." }
  if guest.status == :riding { return "Posted from the {ride}." }
  if guest.is_fan() {
    one_of(guest.number, [
      "Sadly, it all ends in the {ride}.",
      "Skip the {ride}, and rejoin the queue.",
      "I'm told there was also a ride.",
    ])
  } else {
    one_of(guest.number, [
      "The {ride} was the best part, and it lasts eight seconds.",
      "Thank goodness for the {ride}.",
      "I'd do the {ride} again, but not the wait.",
    ])
  }
}
