import test_tabs { css, open_tab }
import ../page_helpers { open_park, open_with, play_day, text_of }
import ../rules/helpers { at, clicked, dragged, switchbacks, whole_day }
import ../rules/journey
import ../rules/park { Park }
import ../rules/report
import ../rules/sketch
import ../rules/venue { Venue }
import ./people

with test_tabs

// Selects the stripe on this stretch, if it has this mood's color and is painted over its paving.
fn stripe_on(stretch: Stretch, mood: Int) -> Text {
  (far, near) = stretch.edges()
  floor = if is_raised(stretch) { planks(far, near) } else { curve.band(far, near) }
  "[d='{floor}'] ~ .mood-trail[d='{stretch.course.path()}'][stroke^='hsl({people.mood_hue(mood)} ']"
}

test "a crossing has one color on its deck and another beneath, until the next day begins" {
  tab = open_tab("/")
  play_day(tab)
  expect text_of(tab, ".scores dd").starts_with("43 |")
  tab.click("Back to building")

  today = whole_day(Venue.green.starter(), Venue.green.guest_count)
  for (step, points) in [(20, 45), (10, 59)] {
    stretch = curve.stretches(today.line)[step - 1]
    mood = report.moods_along(today).get(stretch.spot) else panic("nobody stood there")
    expect journey.points(mood) == points and tab.count(css(stripe_on(stretch, mood))) == 1
    expect text_of(tab, "{stripe_on(stretch, mood)} ~ .crowd-mark") == "19"
  }

  open_park(tab)
  expect tab.count(css(".mood-trail")) == 0
}

fn bridged_creek() -> Park {
  var park = Venue.creek.starter()
  park = dragged(park, :pave(:bridge), [at(6, 8), at(7, 8)])
  dragged(park, :pave(:path), [at(1, 10), at(1, 8), at(11, 8), at(11, 2)])
}

// This has decks side by side, round corners, and next to a tunnel, the gate and the platform.
fn hilly_green() -> Park {
  var park = dragged(Park(Venue.green.plot()), :pave(:path), switchbacks)
  park = dragged(park, :pave(:bridge), [at(5, 8), at(5, 6), at(8, 6), at(8, 5)])
  park = clicked(park, :pave(:bridge), [at(2, 9), at(11, 2)])
  dragged(park, :pave(:tunnel), [at(9, 5)])
}

test "each step in the open has its mood's color, over its paving and under its railings and the pin" {
  (place, park) = each(
    (Venue.green, Venue.green.starter()),
    (Venue.creek, bridged_creek()),
    (Venue.green, hilly_green()),
  )
  tab = open_with(sketch.write(park), place)
  play_day(tab)

  today = whole_day(park, place.guest_count)
  moods = report.moods_along(today)
  expect tab.count(css(".mood-trail")) == today.line.spots.size
  for stretch in curve.stretches(today.line).filter(it => it.spot.level != :tunnel) {
    stripe = stripe_on(stretch, moods.get(stretch.spot) else panic("nobody stood there"))

    // Guests are painted after the far rope.
    far_rope = stretch.edges().0.raised(rail_height - 1.0).path()
    expect tab.count(css("{stripe} ~ .rope[d='{far_rope}'] ~ .crowd-mark")) == 1
  }
}
