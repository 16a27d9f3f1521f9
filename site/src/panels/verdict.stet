// The reviews as they come in, and the verdict at closing time.
import ../rules/advice
import ../rules/day { Day }
import ../rules/guest { Guest }
import ../rules/report
import ../rules/review
import ../rules/venue { Venue }
import ../state/opening
import ../state/workshop
import ./goals { Goals, StarRow }

table headline(stars: Int) -> Str {
  3    => "The queue is the ride!"
  2    => "Nobody came for the ride"
  1    => "The queue is catching on"
  else => "The ride wins, for now"
}

pub view Verdict(today: Day) {
  live stars = report.of(today).stars(workshop.target)
  live tips = advice.after(today)

  // Being turned away is worse than any wait.
  live by_mood =
    today.guests.sorted_by(guest => (guest.status != :turned_away, guest.journey.average_mood()))

  <section class="verdict" class.perfect={@stars == 3}>
    <h2>{headline(@stars)}</h2>
    <Goals earned={@stars}/>
  </section>
  if advice.is_wanted(@stars) and not @tips.is_empty() {
    <section>
      <h3>"What to try"</h3>
      <ul class="tips">
        for tip in @tips[..min(@tips.size, 3)] { <li>{tip}</li> }
      </ul>
    </section>
  }
  <section>
    <h3>"Best and worst reviews"</h3>
    if @by_mood.last() is some(happiest) { <Blurb guest={happiest}/> }
    if @by_mood.first() is some(glummest) { <Blurb guest={glummest}/> }
  </section>
  if @stars > 0 and Venue.all.get(Int(workshop.current) + 1) is some(next) {
    <button class="onward" on.click={opening.go_to(next, workshop.time)}>
      "On to {next.title}"
    </button>
  }
}

pub view LatestReviews(today: Day) {
  live latest = finished(today).reversed()

  <section>
    <h3>"Latest reviews"</h3>
    if @latest.is_empty() {
      <p class="muted">
        "Nobody has been on the ride yet. Click a guest to see how they're bearing up."
      </p>
    }
    for guest in @latest[..min(@latest.size, 8)] { <Blurb guest={guest}/> }
  </section>
}

fn finished(today: Day) -> List<Guest> { today.guests.filter(guest => guest.status == :finished) }

view Blurb(guest: Guest) {
  posted = review.write(guest, workshop.current.ride) else return

  <button class="plain blurb" on.click={opening.choose(guest.number)}>
    <strong>"“{posted.headline}”"</strong>
    <small><StarRow count={posted.stars} out_of={5}/>" {guest.name}"</small>
  </button>
}
