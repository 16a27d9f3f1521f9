// The controls for an open park, and how the day is going.
import icons { Icon }
import ../rules/day { Day }
import ../rules/report
import ../state/opening
import ../state/workshop
import ./goals { StarRow }

pub view ClockButtons() {
  if not opening.is_over {
    label = if opening.is_paused { "Resume" } else { "Pause" }
    <button class="icon" aria-label={label} data-tip={label} on.click={opening.toggle_pause()}>
      <Icon name={if opening.is_paused { icons.play } else { icons.pause }}/>
    </button>
    <button
      class="icon"
      aria-label="Fast forward"
      data-tip="Fast forward"
      aria-pressed={opening.is_fast}
      on.click={opening.toggle_fast()}
    >
      <Icon name={icons.fast_forward}/>
    </button>
    <button
      class="icon"
      aria-label="Skip to closing time"
      data-tip="Skip to closing time"
      on.click={opening.skip_to_end()}
    >
      <Icon name={icons.skip_forward}/>
    </button>
  }
}

pub view Scoreboard(today: Day) {
  live tally = report.of(today)

  <dl class="scores">
    <div class="queue"><dt>"The queue"</dt><dd>{score(@tally.queue_mood)}</dd></div>
    <div><dt>"The ride"</dt><dd>{score(@tally.ride_mood)}</dd></div>
    <div><dt>"Prefer the queue"</dt><dd>"{@tally.fans} of {@tally.finished}"</dd></div>
  </dl>
}

fn score(points: Int?) -> Text {
  if points is some(number) { "{number}" } else { "–" }
}

pub view Headcount(today: Day) {
  live tally = report.of(today)

  <p class="headcount">
    if today.is_over() {
      <strong>"Closing time " <StarRow count={@tally.stars(workshop.target)}/></strong>
    } else {
      <strong>"{today.queue.waiting.size}"</strong>" in line"
    }
    if @tally.turned_away > 0 { " · {@tally.turned_away} turned away" }
  </p>
}
