import test_tabs { css }
import ../page_helpers { coins, draw, open_with }

with test_tabs

test "each tool costs what its tag says" {
  set_time_limit(2m)
  tab = open_with("")
  prices = [1, 1, 4, 5, 4, 8, 12, 16, 18, 22, 26, 28, 36]
  expect tab.texts(css(".tool small")) == prices.map(price => "{price}")

  var left = 240
  for i, name in tab.texts(css(".tool:has(small) span")) {
    draw(tab, name, [(i + 1, 7)])
    left -= prices[i]
    expect coins(tab) == "{left}"
  }
}
