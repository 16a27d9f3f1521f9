import random
import test_tabs { BoundingBox, BrowserTab, css }
import ./page_helpers { coins, open_phone, open_with, saved_park, slide, text_of, touch }
import ./rules/helpers { at }
import ./rules/venue { Venue }

with test_tabs

test "a touch that's interrupted builds nothing" {
  tab = open_with("")
  touch(tab, 4, 8)
  slide(tab, 7, 8)
  expect coins(tab) == "236"
  tab.cancel_touch()
  expect coins(tab) == "240" and tab.is_disabled("Undo")
}

test "a pinch zooms with Path in hand and builds nothing, and then one finger builds as usual" {
  tab = open_phone(390, 844)
  before = tab.bounding_box(css("#park"))
  touch(tab, 6, 7)
  touch(tab, 8, 5, finger: 2)
  slide(tab, 3, 8)
  slide(tab, 11, 4, finger: 2)
  tab.finger_up()
  tab.finger_up(finger: 2)
  expect coins(tab) == "148" and tab.is_disabled("Undo")
  expect text_of(tab, ".line-state") == "One line, 39 steps long."
  expect tab.bounding_box(css("#park")).width > 2.0 * before.width

  touch(tab, 5, 5)
  slide(tab, 5, 4)
  tab.finger_up()
  expect [at(5, 5), at(5, 4)].all(cell => saved_park(tab, :green).paving(cell) == :path)
  expect coins(tab) == "146"
}

// Two fingers land, wander and lift, and then one comes back while the other is still down. Gives
// where the picture ends up.
fn pinch_at_random(tab: BrowserTab, seed: Int) -> BoundingBox {
  var rng = random.new(seed)

  // The sky above and below the drawing is part of the picture too.
  frame = css(".stage")
  places = [(150.0, 140.0), (230.0, 170.0), (120.0, 290.0), (200.0, 100.0)]
  for finger, (x, y) in rng.sample(places, 2) { tab.finger_down(frame, x, y, finger: finger + 1) }
  for _ in 0..4 {
    finger = rng.between(1, 2)
    x = if finger == 1 { 20.0 + 100.0 * rng.float() } else { 250.0 + 100.0 * rng.float() }
    tab.finger_move(frame, x, 60.0 + 180.0 * rng.float(), finger: finger)
  }

  first = rng.between(1, 2)
  tab.finger_up(finger: first)
  tab.finger_move(frame, 200.0, 200.0, finger: 3 - first)
  tab.finger_down(frame, 150.0, 120.0, finger: first)
  tab.finger_up(finger: 3 - first)
  tab.finger_move(frame, 170.0, 150.0, finger: first)
  tab.finger_up(finger: first)
  tab.bounding_box(css("#park"))
}

test "any pinch with any tool moves the picture as it does with Look, and changes nothing" {
  set_time_limit(2m)
  tab = open_phone(390, 844)
  for seed, tool in ["Path", "Hedge", "Tunnel", "Bridge", "Erase", "Placard", "Gnome", "Dragon"] {
    [wanted, found] = ["Look", tool].map(name => {
      tab.reload()
      tab.tap(name)
      pinch_at_random(tab, seed)
    }) else panic("there are two")

    expect saved_park(tab, :green) == Venue.green.starter() and tab.is_disabled("Undo")
    expect wanted.width > 400.0
    expect [found.x - wanted.x, found.y - wanted.y, found.width - wanted.width].all(
      gap => gap.abs() < 1.0
    )
  }
}

test "a second finger drops the first one's stroke, even if it lands on a button" {
  tab = open_with("")
  touch(tab, 4, 8)
  slide(tab, 7, 8)
  expect coins(tab) == "236"
  if each(false, true) {
    touch(tab, 10, 3, finger: 2)
  } else {
    tab.finger_down("Zoom in", 5.0, 5.0, finger: 2)
  }

  expect coins(tab) == "240"
  tab.finger_up(finger: 2)
  slide(tab, 9, 8)
  tab.finger_up()
  expect coins(tab) == "240" and tab.is_disabled("Undo")
}
