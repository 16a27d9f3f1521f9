import test_tabs { css, open_tab }
import ../page_helpers { open_park, play_day, text_of }
import ../rules/helpers { whole_day }
import ../rules/journey
import ../rules/report
import ../rules/venue { Venue }
import ./people

with test_tabs

// Selects the stripe on this stretch, if it has this mood's color and is painted over its paving.
fn stripe_on(stretch: Stretch, mood: Int) -> Text {
  (far, near) = stretch.edges()
  floor = if is_raised(stretch) { planks(far, near) } else { curve.band(far, near) }
  "[d='{floor}'] ~ .mood-trail[d='{stretch.course.path()}'][stroke^='hsl({people.mood_hue(mood)} ']"
}

test "a crossing has one color on its deck and another beneath, until the next day begins" {
  tab = open_tab("/")
  play_day(tab)
  expect text_of(tab, ".scores dd").starts_with("43 |")
  tab.click("Back to building")

  today = whole_day(Venue.green.starter(), Venue.green.guest_count)
  for (step, points) in [(20, 45), (10, 59)] {
    stretch = curve.stretches(today.line)[step - 1]
    mood = report.moods_along(today).get(stretch.spot) else panic("nobody stood there")
    expect journey.points(mood) == points and tab.count(css(stripe_on(stretch, mood))) == 1
    expect text_of(tab, "{stripe_on(stretch, mood)} ~ .crowd-mark") == "19"
  }

  open_park(tab)
  expect tab.count(css(".mood-trail")) == 0
}
