// The day that's being played, and the clock that runs it.
import ../rules/advice { Glimpse }
import ../rules/day { Day }
import ../rules/line { Spot }
import ../rules/park { Time }
import ../rules/report
import ../rules/venue { Venue }
import ./trophies
import ./workshop

// This is none while the park is closed.
pub var today: Day? = none

// How much of the current beat has gone by, from 0 to 1. Only the drawing uses it.
pub var beat_share = 0.0

pub var is_paused = false
pub var is_fast = false

// The guest whose journey is showing, and the beat of it that's being pointed at.
pub var chosen: Size? = none
pub var scrubbed: Size? = none

// This goes up each time that a guest is chosen, even if they already were.
pub var choice_count = 0

// How guests felt at each spot on the last whole day, as a guide to what needs mending.
pub var last_moods = Map<Spot, Int>()

// What that day's crowd tip was about, if it had one.
pub var last_crowd: Glimpse? = none

pub live is_open = @today is not none
pub live is_over = @today?.is_over() else false

pub live chosen_guest = if @today is some(today) and @chosen is some(number) {
  today.guests.get(number)
} else {
  none
}

pub fn open() {
  workshop.cancel_stroke()
  @today = day.open(workshop.line, workshop.current.guest_count)
  @beat_share = 0.0
  @is_paused = false
}

pub fn close() {
  @today = none
  choose(none)
}

pub fn go_to(place: Venue, time: Time) {
  if place == workshop.current and time == workshop.time { return }
  close()
  @last_moods = Map()
  @last_crowd = none
  workshop.switch_to(place, time)
}

pub fn choose(number: Size?) {
  @chosen = number
  @choice_count += 1
  @scrubbed = none
}

pub fn scrub(beat: Size?) { @scrubbed = beat }

pub fn toggle_pause() { @is_paused = not @is_paused }

pub fn toggle_fast() { @is_fast = not @is_fast }

pub fn skip_to_end() {
  if edit @today is some(today) { today.finish() }
  wrap_up()
}

fn wrap_up() {
  if @today is some(today) and today.is_over() {
    stars = report.of(today).stars(workshop.target)
    @last_moods = report.moods_along(today)
    @last_crowd = if advice.is_wanted(stars) { advice.worst_crowd(today) } else { none }
    trophies.award(workshop.current, workshop.time, stars)
  }
}

task run_day {
  run while @is_open and not @is_over and not @is_paused

  var last_frame = await Window.next_frame()
  loop {
    now = await Window.next_frame()

    // A hidden tab gets no frames, so a long gap counts as a short one.
    pass_time(min(now - last_frame, 250.0) * if @is_fast { 4.0 } else { 1.0 })
    last_frame = now
  }
}

fn pass_time(ms: F64) {
  @beat_share += ms / F64(day.beat_ms)
  while @beat_share >= 1.0 {
    @beat_share -= 1.0
    if edit @today is some(today) { today.advance() }
    wrap_up()
  }
}
