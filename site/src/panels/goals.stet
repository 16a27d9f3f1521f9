// The venues and times, and the stars that there are to earn at each.
import icons { Icon }
import widgets/tabs
import ../rules/park { Time }
import ../rules/venue { Venue }
import ../state/opening
import ../state/trophies
import ../state/workshop

pub view StarRow(count: Int, out_of: Int = 3) {
  <span class="stars" role="img" aria-label="{count} of {out_of} stars">
    "{"★".repeat(count)}{"☆".repeat(out_of - count)}"
  </span>
}

pub view VenueTabs() {
  <tabs.Tabs
    id="venues"
    class="venues"
    aria-label="Venues"
    items={Venue.all}
    selected={workshop.current}
    on.select={opening.go_to(value, workshop.time)}
  >
    view label(place) {
      <span>{place.title}</span>
      <span class="trophies">
        for time in Time.all {
          <span class="{time.name}-stars" class.other={time != workshop.time}>
            <TimeIcon time={time}/>
            <span class="sr-only">{title(time)}</span>
            <StarRow count={trophies.best(place, time)}/>
          </span>
        }
      </span>
    }
  </tabs.Tabs>
}

pub view TimeSwitch() {
  <div class="segmented times" role="group" aria-label="Time">
    for time in Time.all {
      <button aria-pressed={time == workshop.time} on.click={opening.go_to(workshop.current, time)}>
        <TimeIcon time={time}/>{title(time)}
      </button>
    }
  </div>
}

table title(time: Time) -> Str {
  :day   => "Day"
  :night => "Night"
}

view TimeIcon(time: Time) {
  <Icon name={if time == :day { icons.sun } else { icons.moon }}/>
}

pub view Goals(earned: Int) {
  live goals: List<Text> = [
    "Half the guests prefer the queue to the ride",
    "All {workshop.current.guest_count} of them do",
    "They all do, and the queue scores {workshop.target}",
  ]

  <ol class="goals">
    for i, goal in @goals key i {
      <li class.earned={i < earned}>
        <StarRow count={if i < earned { 1 } else { 0 }} out_of={1}/>{goal}
      </li>
    }
  </ol>
}
