// The venues, and the stars that there are to earn at each.
import widgets/tabs
import ../rules/venue { Venue }
import ../state/opening
import ../state/trophies
import ../state/workshop

pub view StarRow(count: Int, out_of: Int = 3) {
  <span class="stars" role="img" aria-label="{count} of {out_of} stars">
    "{"★".repeat(count)}{"☆".repeat(out_of - count)}"
  </span>
}

pub view VenueTabs() {
  <tabs.Tabs
    id="venues"
    class="venues"
    aria-label="Venues"
    items={Venue.all}
    selected={workshop.current}
    on.select={opening.go_to(value)}
  >
    view label(place) {
      <span>{place.title}</span>
      <StarRow count={trophies.best.get(place) else 0}/>
    }
  </tabs.Tabs>
}

pub view Goals(earned: Int) {
  live goals: List<Text> = [
    "Half the guests prefer the queue to the ride",
    "All {workshop.current.guest_count} of them do",
    "They all do, and the queue scores {workshop.current.target}",
  ]

  <ol class="goals">
    for i, goal in @goals key i {
      <li class.earned={i < earned}>
        <StarRow count={if i < earned { 1 } else { 0 }} out_of={1}/>{goal}
      </li>
    }
  </ol>
}
