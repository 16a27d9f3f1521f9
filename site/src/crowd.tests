import random
import test_tabs { BoundingBox, BrowserTab, css, open_tab, wait }
import ./page_helpers {
  coins, draw, go_to, open_bare_line, open_park, open_phone, open_with, play_day, text_of,
}
import ./rules/guest
import ./rules/helpers { at, winner }
import ./rules/venue { Venue }
import ./scene/iso

with test_tabs

fn place_of(tab: BrowserTab, number: Int) -> Text? {
  tab.attribute(css("g:has(> [data-guest='{number}'])"), "transform")
}

test "the park can't open until the line reaches the ride" {
  expect open_with("").is_disabled("Open the park")
  expect open_bare_line().is_enabled("Open the park")
}

test "guests come in, and stand still while the day is paused" {
  tab = open_bare_line()
  open_park(tab)

  // That is six beats, and guests arrive on two in every three.
  wait(3250ms)
  expect text_of(tab, ".headcount") == "4 in line"
  tab.click("Pause")
  place = place_of(tab, 0)
  wait(5s)
  expect place_of(tab, 0) == place and text_of(tab, ".headcount") == "4 in line"
  tab.click("Resume")
  wait(1s)
  expect place_of(tab, 0) != place
}

test "the first four ride for eight seconds, while the fifth waits on the platform" {
  tab = open_bare_line()
  open_park(tab)
  expect test_tabs.becomes_true(20s, () => tab.count(css(".ride .guest")) == 4)
  wait(7500ms)
  expect [0, 1, 2, 3].all(number => tab.count(css(".ride [data-guest='{number}']")) == 1)

  // The platform is drawn at (806, 334), and the line bends there, which cuts the corner a little.
  expect place_of(tab, 4) == "translate(806.0 339.3)"
  wait(750ms)
  expect tab.count(css(".ride .guest")) == 0
  expect text_of(tab, ".scores dd").ends_with("0 of 4")
}

test "fast forward plays the day to the same end as skipping does" {
  tab = open_tab("/")
  open_park(tab)
  expect text_of(tab, ".scores dd") == "– | – | 0 of 0"
  tab.click("Fast forward")
  wait(21s)
  expect text_of(tab, ".headcount") == "Closing time ☆☆☆"
  expect text_of(tab, ".scores dd") == "43 | 60 | 6 of 24"
  tab.click("Back to building")
  expect tab.count(css(".guest")) == 0
  open_park(tab)
  tab.click("Skip to closing time")
  expect text_of(tab, ".scores dd") == "43 | 60 | 6 of 24"
}

test "nothing can be built while the park is open, even from another tab" {
  (tab, other) = (open_tab("/"), open_tab("/"))
  open_park(tab)
  tab.press_in(css("#park"), "shift+left")
  other.click("Clear the plot")
  expect tab.count(css(".paving")) == 39
  other.click("Undo")
  tab.click("Back to building")
  expect coins(tab) == "148"
}

// Where each of these is, in the picture's own units.
fn boxes(tab: BrowserTab, selector: Str) -> List<BoundingBox> {
  picture = tab.bounding_box(css("#park"))
  scale = iso.width / picture.width
  tab.bounding_boxes(css(selector)).map(box => BoundingBox {
    x: (box.x - picture.x) * scale,
    y: (box.y - picture.y) * scale,
    width: box.width * scale,
    height: box.height * scale,
  })
}

fn middle_of(box: BoundingBox) -> (F64, F64) { (box.x + box.width / 2.0, box.y + box.height / 2.0) }

fn face_of(tab: BrowserTab, number: Int) -> (F64, F64) {
  middle_of(boxes(tab, "#park [data-guest='{number}'] circle")[0])
}

fn tap_face(tab: BrowserTab, number: Int, held: Duration = 80ms) {
  (x, y) = face_of(tab, number)
  tab.finger_down(css("#park"), x, y)
  wait(held)
  tab.finger_up()
  wait(500ms)
}

fn shown_guest(tab: BrowserTab) -> Text { text_of(tab, ".guest-card h2") }

test "tapping a guest in the line shows their journey, and leaves the day paused" {
  tab = open_phone(390, 844)
  open_park(tab)
  expect test_tabs.becomes_true(2s, () => text_of(tab, ".headcount") == "1 in line")
  tab.tap("Pause")
  tap_face(tab, 0)
  expect shown_guest(tab) == "Mabel" and tab.is_visible("Resume")
}

test "a journey that's tapped open at closing time stays open" {
  (width, height, number, name) = each(
    (390, 844, 4, "Wren"),
    (390, 844, 5, "Tomasz"),
    (390, 844, 7, "Kofi"),
    (430, 932, 0, "Mabel"),
    (430, 932, 1, "Otis"),
    (430, 932, 3, "Gus"),
  )
  tab = open_phone(width, height)
  play_day(tab)
  tap_face(tab, number)
  expect shown_guest(tab) == name and tab.is_visible("Back to building")
}

test "the second half of a double tap on a guest presses nothing" {
  tab = open_phone(430, 932)
  play_day(tab)
  face = tab.bounding_box(css("#park [data-guest='0'] circle"))
  for _ in 0..2 {
    // It lands on the same part of the screen, wherever the page has gone.
    page = tab.bounding_box(css("html"))
    tab.finger_down(css("html"), face.x + face.width / 2.0, face.y + face.height / 2.0 - page.y)
    wait(200ms)
    tab.finger_up()
    wait(200ms)
  }

  wait(1s)
  expect shown_guest(tab) == "Mabel" and tab.is_visible("Back to building")
}

// What would be different if a tap had pressed one of the day's buttons.
fn controls(tab: BrowserTab) -> (Text, Bool, Bool) {
  (text_of(tab, ".headcount"), tab.is_visible("Resume"), tab.is_enabled("Zoom out"))
}

test "a tap on any guest brings their journey into view and does nothing else, on any phone" {
  set_time_limit(2m)
  (width, height) = each((360, 700), (375, 667), (390, 844), (430, 932))
  is_over = each(false, true)
  var rng = random.new(width)
  tab = open_phone(width, height)
  open_park(tab)
  wait(6s)
  tab.tap(if is_over { "Skip to closing time" } else { "Pause" })
  before = controls(tab)

  // There are few enough of them that some are tapped while their journey is already showing.
  for _ in 0..8 {
    tab.scroll_by(css(".lineup"), 0.0, -5000.0)
    tab.scroll_by(css(".lineup"), 0.0, F64(rng.below(220)))
    wait(1s)
    number = rng.below(4) * if is_over { 7 } else { 1 }
    tap_face(tab, number, held: [20ms, 80ms, 2s][rng.below(3)])
    expect shown_guest(tab) == guest.roster(24)[number].name and controls(tab) == before
    card = tab.bounding_box(css(".guest-card"))
    expect card.y >= -1.0 and card.y + card.height <= F64(height + 1)
    if rng.chance(0.3) { tab.tap(css(".guest-card button")) }
  }
}

fn click_at(tab: BrowserTab, place: (F64, F64)) {
  tab.point_at(css("#park"), place.0, place.1)
  tab.pointer_down()
  tab.pointer_up()

  // Two quick clicks would zoom.
  wait(500ms)
}

test "each face on the orchard's crowded street shows its own guest" {
  set_time_limit(2m)
  tab = open_with("", :orchard)
  tab.resize(1440, 900)
  draw(tab, "Path", [at(11, 10), at(9, 10), at(9, 1), at(2, 1)])
  play_day(tab)
  for guest in guest.roster(32) {
    click_at(tab, face_of(tab, guest.number))
    expect shown_guest(tab) == guest.name
  }
}

test "each face on the orchard's crowded street shows its own guest when it's tapped on a phone" {
  set_time_limit(2m)
  tab = open_phone(390, 844)
  go_to(tab, :orchard)
  draw(tab, "Path", [at(11, 10), at(9, 10), at(9, 1), at(2, 1)])
  play_day(tab)
  for guest in guest.roster(32)[..16] {
    tap_face(tab, guest.number)
    expect shown_guest(tab) == guest.name
  }
}

test "a click on a face, a shirt or a bubble shows that guest, unless another is drawn there too" {
  set_time_limit(2m)
  place = each(Venue.all)
  var rng = random.new(Int(place))
  tab = open_with(winner(place), place)
  open_park(tab)
  tab.click("Fast forward")
  wait(Duration.from_ms(rng.between(6500, 8000)))
  tab.click(each("Pause", "Skip to closing time"))
  guests = guest.roster(place.guest_count)
  for guest in guests {
    parts = "#park [data-guest='{guest.number}'] :is(circle, path[fill^=hsl], .bubble)"
    if tab.count(css(parts)) == 0 { continue }
    part = rng.choice(boxes(tab, parts)) else panic("there are some")
    x = part.x + part.width * (0.3 + 0.4 * rng.float())
    y = part.y + part.height * (0.3 + 0.4 * rng.float())
    click_at(tab, (x, y))
    shown = guests.first_where(it => it.name == shown_guest(tab))
    expect shown is some(other)
      and boxes(tab, "#park [data-guest='{other.number}'] :is(circle, path):not(.spotlight *)")
        .any(box => box.overlaps(BoundingBox { x, y, width: 0.01, height: 0.01 }))
  }
}

test "a click that just misses a guest catches them, in the line or on the ride" {
  tab = open_with(winner(:creek), :creek)
  open_park(tab)
  wait(4250ms)
  tab.click("Pause")
  (x, y) = face_of(tab, 0)
  click_at(tab, (x + 11.0, y))
  expect shown_guest(tab) == "Mabel"

  tab.click("Resume")
  tab.click("Fast forward")
  expect test_tabs.becomes_true(20s, () => tab.count(css(".ride .guest")) == 4)
  tab.click("Pause")
  (rider_x, rider_y) = face_of(tab, 1)
  click_at(tab, (rider_x - 8.0, rider_y))
  expect shown_guest(tab) == "Otis"
}

test "a pinch that begins on a guest zooms, and neither chooses them nor ends the day" {
  tab = open_phone(430, 932)
  play_day(tab)
  (before, (x, y)) = (tab.bounding_box(css("#park")), face_of(tab, 20))
  tab.finger_down(css("#park"), x, y)
  tab.finger_down(css("#park"), 500.0, 400.0, finger: 2)
  tab.finger_move(css("#park"), 300.0, 200.0, finger: 2)
  tab.finger_up(finger: 2)
  tab.finger_up()
  wait(1s)
  expect tab.bounding_box(css("#park")).width > 1.5 * before.width
  expect shown_guest(tab) == "" and tab.is_visible("Back to building")
}
