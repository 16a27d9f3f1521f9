import test_tabs { css, open_tab }

with test_tabs

test "the first park is drawn with its hedges, tunnels and bridge" {
  tab = open_tab("/")
  expect tab.count(css(".hedge")) == 4 and tab.count(css(".tunnel")) == 2
  expect tab.count(css(".paving")) == 39 and tab.count(css(".marker")) == 0
  expect tab.count(css("#park .spectacle")) == 3 and tab.count(css(".ride")) == 1

  // The deck is wooden, and so are its two ramps.
  expect tab.count(css(".paving.wooden")) == 3
}
