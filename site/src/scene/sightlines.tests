import test_tabs { BrowserTab, css, open_tab, wait }
import ../page_helpers {
  coins, draw, go_to, open_bare_line, open_park, open_with, play_day, text_of,
}
import ../rules/helpers { at, day_of, hedged_creek, winner }

with test_tabs

fn tips(tab: BrowserTab) -> List<Text> { tab.texts(css(".tips li")) }

fn has_no_mark(tab: BrowserTab) -> Bool { tab.count(css(".crowd-mark")) == 0 }

// Whether the only mark has this number, and points at this cell, `z` above the ground.
fn marks(tab: BrowserTab, people: Int, x: Int, y: Int, z: F64 = 0.0) -> Bool {
  text_of(tab, ".crowd-mark") == "{people}"
    and tab.attribute(css(".crowd-mark"), "transform") == iso.middle(at(x, y), z: z).translate()
}

test "the crowd mark is on the bridge, stays while building, and moves after the next day" {
  set_time_limit(2m)
  tab = open_with(hedged_creek, place: :creek)
  expect has_no_mark(tab)
  play_day(tab)
  expect tips(tab)[0].starts_with("Someone saw 9 people ahead. That was at step 18,")
  expect marks(tab, 9, 6, 8, z: curve.deck_height)
  expect text_of(tab, ".scores dd") == "77 | 60 | 26 of 28"
  expect text_of(tab, ".headcount") == "Closing time ★☆☆"

  tab.click("Back to building")
  draw(tab, "Tunnel", [at(8, 8), at(11, 8)])
  for y in [7, 5, 3] { draw(tab, "Tunnel", [at(11, y)]) }
  expect marks(tab, 9, 6, 8, z: curve.deck_height)
  play_day(tab)
  expect tips(tab)[0]
    == "Someone saw 6 people ahead. That was at step 12, marked on the park. Hide the line ahead with hedges or tunnels."
  expect marks(tab, 6, 4, 4) and text_of(tab, ".scores dd").starts_with("73 |")
}

test "the crowd mark comes down with its bridge, and goes back up with Undo" {
  set_time_limit(2m)
  tab = open_tab("/")
  play_day(tab)
  expect marks(tab, 19, 7, 6, z: curve.deck_height)
  expect text_of(tab, ".scores dd") == "43 | 60 | 6 of 24"
  tab.click("Back to building")
  draw(tab, "Erase", [at(7, 6)])
  expect tab.count(css(".paving.wooden")) == 0 and has_no_mark(tab)
  tab.click("Undo")
  expect marks(tab, 19, 7, 6, z: curve.deck_height)
}

test "the crowd mark is at the earliest tied step, and a day with nobody in sight leaves none" {
  set_time_limit(2m)
  tab = open_bare_line()
  play_day(tab)
  expect tips(tab)[0].starts_with("1 guest was turned away.")
  expect tips(tab)[1]
    == "Someone saw 7 people ahead. That was at step 2, marked on the park. Hide the line ahead with hedges or tunnels."
  expect marks(tab, 7, 2, 9)

  tab.click("Back to building")
  draw(tab, "Tunnel", [at(2, 9), at(2, 5), at(11, 5), at(11, 2)])
  expect tab.count(css(".tunnel")) == 17 and has_no_mark(tab)
  play_day(tab)
  expect not tips(tab).any(tip => tip.starts_with("Someone saw")) and has_no_mark(tab)
  expect text_of(tab, ".scores dd").starts_with("37 |")
  tab.click("Back to building")
  expect has_no_mark(tab)

  // The old mark doesn't come back with its spot.
  tab.click("Undo")
  expect tab.count(css(".tunnel")) == 0 and has_no_mark(tab)
}

test "the crowd mark is put away while a day runs, and is left behind at its venue" {
  tab = open_with(hedged_creek, place: :creek)
  play_day(tab)
  tab.click("Back to building")
  open_park(tab)
  wait(2s)
  expect has_no_mark(tab)

  // A day that's cut short leaves the last stripe, and so the last mark.
  tab.click("Back to building")
  expect marks(tab, 9, 6, 8, z: curve.deck_height)
  go_to(tab, :orchard)
  expect has_no_mark(tab)
  go_to(tab, :creek)
  expect tab.count(css(".mood-trail")) == 0 and has_no_mark(tab)
}

test "a three-star day has no tips, and so no mark, however big its crowd" {
  expect advice.worst_crowd(day_of(:creek, winner(:creek)))?.people == 14
  tab = open_with(winner(:creek), place: :creek)
  play_day(tab)
  expect tab.is_visible("The queue is the ride!") and tips(tab) == [] and has_no_mark(tab)
  tab.click("Back to building")
  expect has_no_mark(tab)
}

test "the crowd mark keeps to its spot when the steps before it change, and goes if it's cut off" {
  tab = open_tab("/")
  play_day(tab)
  tab.click("Back to building")
  draw(tab, "Path", [at(2, 6), at(2, 5), at(3, 5), at(3, 6)])
  expect text_of(tab, ".line-state") == "One line, 41 steps long."
  expect marks(tab, 19, 7, 6, z: curve.deck_height)
  draw(tab, "Erase", [at(2, 9)])
  expect has_no_mark(tab)
}

test "a press on the crowd mark builds on the tile behind it" {
  tab = open_bare_line()
  play_day(tab)
  tab.click("Back to building")
  expect tab.attribute(css(".crowd-mark"), "pointer-events") == "none"

  // The pin's head covers the middle of this tile.
  draw(tab, "Hedge", [at(1, 8)])
  expect coins(tab) == "222" and marks(tab, 7, 2, 9)
}

test "on a phone the crowd mark can be read, and is clear of the headcount in the far corner" {
  // The line goes by tunnel to a bridge at the top of the picture.
  tab = open_with("\neE>>>>>>>>>\n" + "n\n".repeat(6) + "nww\n..n")
  tab.resize(360, 700)
  play_day(tab)
  number = tab.bounding_box(css(".crowd-mark text"))
  expect number.height >= 10.0 and not number.overlaps(tab.bounding_box(css(".corner.left")))
}
