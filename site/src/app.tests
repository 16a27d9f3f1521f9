import test_tabs { css, open_tab, wait }
import ./page_helpers { open_park, open_phone, play_day }

with test_tabs

test "the first park is drawn with its hedges, tunnels and bridge" {
  tab = open_tab("/")
  expect tab.count(css(".hedge")) == 4 and tab.count(css(".tunnel")) == 2
  expect tab.count(css(".paving")) == 39 and tab.count(css(".marker")) == 0
  expect tab.count(css("#park .spectacle")) == 3 and tab.count(css(".ride")) == 1

  // The deck is wooden, and so are its two ramps.
  expect tab.count(css(".paving.wooden")) == 3
}

test "the page fits a phone, and a guest's card comes into view there" {
  tab = open_tab("/")
  tab.resize(360, 700)
  expect not tab.overflows_horizontally(css("html"))
  play_day(tab)
  tab.click("Mabel")
  wait(1s)
  expect not tab.overflows_horizontally(css("html"))
  review = tab.bounding_box(css("blockquote"))
  expect review.y + review.height <= 701.0
}

test "the page fits a phone that's 320 wide, while building, during a day and at closing time" {
  tab = open_phone(320, 640)
  expect not tab.overflows_horizontally(css("html"))
  for target in ["Share", "Clear the plot", "Show all", css(".tip")] {
    box = tab.bounding_box(target)
    expect box.x >= 0.0 and box.x + box.width <= 320.0
  }

  expect not tab.bounding_box(css(".corner.left")).overlaps(tab.bounding_box("Undo"))
  open_park(tab)
  wait(3s)
  expect not tab.overflows_horizontally(css("html"))
  tab.click("Skip to closing time")
  expect not tab.overflows_horizontally(css("html"))
}

test "random clicks and keys don't break the page" {
  set_time_limit(3m)
  tab = open_tab("/")
  tab.set_frame_rate(4)
  tab.run_random_steps(60)
}
