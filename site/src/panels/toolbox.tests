import test_tabs { css }
import ../page_helpers { coins, draw, open_with, text_of }
import ../rules/helpers { at }

with test_tabs

test "each tool costs what its tag says" {
  set_time_limit(2m)
  tab = open_with("")
  prices = [1, 1, 4, 5, 4, 8, 12, 16, 18, 22, 26, 28, 36]
  expect tab.texts(css(".tool small")) == prices.map(price => "{price}")

  var left = 240
  for i, name in tab.texts(css(".tool:has(small) span")) {
    draw(tab, name, [at(i + 1, 7)])
    left -= prices[i]
    expect coins(tab) == "{left}"
  }
}

test "the Placard's tip explains its lift" {
  tab = open_with("")
  tab.click("Placard")
  expect text_of(tab, ".tip")
    == "Placard Lifts a guest's mood by 5 the first time they see it within two tiles. After three, they get wise."
}

test "every tool is in view on a phone, by day and at night" {
  (time, count) = each((park.Time.day, 15), (park.Time.night, 16))
  tab = open_with("", time: time)
  tab.click("Placard")
  tab.resize(360, 700)
  names = tab.texts(css(".tool span"))
  expect names.size == count
  for name in names {
    box = tab.bounding_box(name)
    expect box.x >= 0.0 and box.x + box.width <= 360.0 and box.y + box.height <= 700.0
  }
}
