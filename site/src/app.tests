import test_tabs { BrowserTab, css, open_tab, wait }
import ./page_helpers { coins, open_park, open_phone, open_with, play_day, text_of }
import ./rules/helpers { winner }
import ./rules/park { Time }
import ./rules/venue { Venue }

with test_tabs

test "the first park is drawn with its hedges, tunnels and bridge" {
  tab = open_tab("/")
  expect tab.count(css(".hedge")) == 4 and tab.count(css(".tunnel")) == 2
  expect tab.count(css(".paving")) == 39 and tab.count(css(".marker")) == 0
  expect tab.count(css("#park .spectacle")) == 3 and tab.count(css(".ride")) == 1

  // The deck is wooden, and so are its two ramps.
  expect tab.count(css(".paving.wooden")) == 3
}

test "the page fits a phone, and a guest's card comes into view there" {
  tab = open_tab("/")
  tab.resize(360, 700)
  expect not tab.overflows_horizontally(css("html"))
  play_day(tab)
  tab.click("Mabel")
  wait(1s)
  expect not tab.overflows_horizontally(css("html"))
  review = tab.bounding_box(css("blockquote"))
  expect review.y + review.height <= 701.0
}

test "the page fits a phone that's 320 wide, while building, during a day and at closing time" {
  tab = open_phone(320, 640)
  expect not tab.overflows_horizontally(css("html"))
  for target in ["Share", "Clear the plot", "Show all", css(".tip")] {
    box = tab.bounding_box(target)
    expect box.x >= 0.0 and box.x + box.width <= 320.0
  }

  expect not tab.bounding_box(css(".corner.left")).overlaps(tab.bounding_box("Undo"))
  open_park(tab)
  wait(3s)
  expect not tab.overflows_horizontally(css("html"))
  tab.click("Skip to closing time")
  expect not tab.overflows_horizontally(css("html"))
}

// At each phone's width, nothing is cut off, and the picture's two corners keep apart.
fn expect_to_fit(tab: BrowserTab) {
  for width in [320, 340, 360, 375, 430] {
    tab.resize(width, 640)
    expect not tab.overflows_horizontally(
      css("html, [role=tablist], [role=tab], .dock, .side, dialog")
    )
    for box in tab.bounding_boxes(css("button, p, li, h1")) {
      expect box.x >= 0.0 and box.x + box.width <= F64(width)
    }

    if tab.count(css(".corner.right button")) > 0 {
      expect not tab.bounding_box(css(".corner.left"))
        .overlaps(tab.bounding_box(css(".corner.right")))
    }
  }
}

test "every screen fits every phone, at each venue and time" {
  set_time_limit(2m)
  (place, time) =
    each((Venue.green, Time.night), (Venue.creek, Time.day), (Venue.orchard, Time.day))

  // On a line as short as this one, guests are turned away while the day is still running.
  short = "\n...<<<<<<<\n" + ".........^\n".repeat(8) + ".........^<"
  tab = open_with(
    if place == :orchard { short } else { winner(place) },
    place,
    time,
    has_touch: true,
  )
  expect_to_fit(tab)
  tab.click("How to play")
  expect_to_fit(tab)
  tab.click("Close")
  open_park(tab)
  tab.click("Fast forward")
  wait(6s)
  expect tab.has_text(css(".headcount"), "turned away") == (place == :orchard)
  expect_to_fit(tab)
  tab.click("Skip to closing time")
  expect_to_fit(tab)
  tab.click("Mabel")
  expect_to_fit(tab)
  tab.click("Back to building")
  tab.click("Clear the plot")
  expect_to_fit(tab)
}

test "random clicks and keys don't break the page" {
  set_time_limit(3m)
  tab = open_tab("/")
  tab.set_frame_rate(4)
  tab.run_random_steps(60)
}

test "the first day in README.md runs as it's shown" {
  tab = open_tab("/")
  play_day(tab)
  expect text_of(tab, ".scores dd") == "43 | 60 | 6 of 24"

  for label in ["Back to building", "Volcano"] { tab.click(label) }
  for _ in 0..30 {
    if not tab.is_focused(css("#park")) { tab.press("shift+tab") }
  }

  for (key, times) in [("left", 7), ("down", 4), ("enter", 1), ("t", 1), ("right", 4), ("up", 2)] {
    for _ in 0..times { tab.press(key) }
  }

  tab.key_down("shift")
  for _ in 0..2 { tab.press("up") }
  tab.key_up("shift")
  expect coins(tab) == "103"

  play_day(tab)
  expect text_of(tab, ".scores dd") == "64 | 60 | 13 of 24"
  expect text_of(tab, ".headcount") == "Closing time ★☆☆"
}
