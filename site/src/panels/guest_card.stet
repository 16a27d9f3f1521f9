// One guest's journey and review, and the row of faces to choose them from.
import icons { Icon }
import ../rules/day { Day }
import ../rules/guest { Guest, Status }
import ../rules/journey { Beat, Journey }
import ../rules/review
import ../rules/sight { View }
import ../scene/people
import ../state/opening
import ../state/workshop
import ./goals { StarRow }
import ./mood_graph { MoodGraph }

table whereabouts(status: Status) -> Str {
  :expected    => "on the way"
  :turned_away => "turned away"
  :waiting     => "in line"
  :riding      => "on the ride"
  :finished    => "been on the ride"
}

pub view GuestCard(guest: Guest) {
  // On a phone, the card is below the park.
  task come_into_view {
    restart on opening.choice_count

    await next_draw()
    Window.scroll_into_view("guest-card")
  }

  <article id="guest-card" class="guest-card">
    <header>
      <Portrait guest={guest}/>
      <hgroup>
        <h2>{guest.name}</h2>
        <p>"{guest.journey.temperament.title}, {whereabouts(guest.status)}"</p>
      </hgroup>
      <button
        class="icon ghost"
        aria-label="Close {guest.name}'s journey"
        on.click={opening.choose(none)}
      >
        <Icon name={icons.x}/>
      </button>
    </header>
    if not guest.journey.beats.is_empty() { <Graph trip={guest.journey}/> }
    if review.write(guest, workshop.current.ride) is some(posted) {
      <blockquote>
        <StarRow count={posted.stars} out_of={5}/>
        <strong>{posted.headline}</strong>
        <p>{posted.body}</p>
      </blockquote>
    } else {
      <p class="muted">"{guest.name} hasn't reached the gate yet."</p>
    }
  </article>
}

view Graph(trip: Journey) {
  live last = trip.beats.size - 1
  live shown: Int = opening.scrubbed else @last

  <figure
    on.pointerleave={if not event.touch { opening.scrub(none) }}
    on.focusout={opening.scrub(none)}
  >
    <MoodGraph
      trip={trip}
      is_night={workshop.is_night}
      marked={opening.scrubbed}
      on.scrub={opening.scrub(value)}
    />
    <input
      class="sr-only"
      type="range"
      aria-label="Moment of the journey"
      min="0"
      max={@last}
      value={@shown}
      on.input={opening.scrub(Size.of(value))}
    />
    <figcaption aria-live={if opening.scrubbed is none { "off" } else { "polite" }}>
      if opening.scrubbed is some(i) and trip.beats.get(i) is some(beat) {
        "Mood {journey.points(beat.mood)}. {describe(beat)}"
      } else {
        "Gives the queue {journey.points(trip.average_mood())} and the ride {journey.points(trip.temperament.ride_mood)}. Point at the graph to relive a moment."
      }
    </figcaption>
  </figure>
}

fn describe(beat: Beat) -> Text {
  if beat.view.lighting == :tunnel { return "Sees nothing but the dark." }
  dark = if beat.view.lighting == :unlit { "On an unlit step. " } else { "" }
  cheer = if beat.cheers > 0 { " Cheered by a placard." } else { "" }
  "{dark}{sights_in(beat.view)}{cheer}"
}

fn sights_in(view: View) -> Text {
  var things = view.spectacles.map(seen => "the {seen.spectacle.noun}")
  if view.ride_distance_squared is not none { things.push("the ride") }
  if view.people_ahead > 0 {
    things.push("{view.people_ahead.with_noun("person", "people")} ahead")
  }

  final = things.pop() else return "Sees nothing much."
  if things.is_empty() { "Sees {final}." } else { "Sees {things.join(", ")} and {final}." }
}

view Portrait(guest: Guest) {
  <svg class="portrait" viewBox="-11 -13 22 22" aria-hidden="true">
    <people.Head look={people.look_of(guest)}/>
  </svg>
}

pub view Lineup(today: Day) {
  <p class="hint">"Click any guest, here or in the park, for their journey and their review."</p>
  <div
    class="lineup"
    role="group"
    aria-label="Guests, in order of arrival"
    style.--columns="{(today.guests.size + 1) / 2}"
  >
    for guest in today.guests {
      <button
        class="plain {guest.status.name}"
        aria-label={guest.name}
        aria-pressed={opening.chosen == guest.number}
        on.click={opening.choose(guest.number)}
      >
        <Portrait guest={guest}/>
        <span>{guest.name}</span>
        if guest.is_fan() { <small class="heart">"♥"</small> }
      </button>
    }
  </div>
}
