import test_tabs { css, open_tab }
import ./page_helpers { coins, draw, open_with, point, text_of }
import ./rules/helpers { at }

with test_tabs

test "keys pick tools, and run the day" {
  tab = open_tab("/")
  tab.press("t")
  expect text_of(tab, ".tip strong") == "Tunnel"
  for key in ["o", "p"] { tab.press(key) }
  expect tab.is_visible("Resume")
  tab.press("s")
  expect tab.is_visible("The ride wins, for now")
  tab.press("b")
  expect text_of(tab, ".tip strong") == "Tunnel"
}

test "the key can't open a park whose line stops short" {
  tab = open_with("")
  tab.press("o")
  expect tab.is_disabled("Open the park")
}

test "Escape drops a drag, and Undo does nothing while the park is open" {
  tab = open_tab("/")
  draw(tab, "Hedge", [at(4, 10)])
  point(tab, 6, 10)
  tab.pointer_down()
  point(tab, 8, 10)
  expect coins(tab) == "144"
  tab.press("escape")
  tab.pointer_up()
  expect coins(tab) == "147"
  for key in ["o", "ctrl+z", "b"] { tab.press(key) }
  expect coins(tab) == "147"
  tab.press("ctrl+z")
  expect coins(tab) == "148"
}

test "the help keeps the keys to itself" {
  tab = open_tab("/")
  tab.click("How to play")
  expect tab.is_visible("Guests cheer up at")
  tab.press("o")
  tab.press("escape")
  expect tab.count(css("dialog")) == 0 and tab.is_visible("Open the park")
}

test "the Lamp and its key are only there at night, and Day swaps it for Path" {
  tab = open_tab("/")
  for key in ["h", "a"] { tab.press(key) }
  expect text_of(tab, ".tip strong") == "Hedge" and not tab.is_visible("Lamp")
  tab.click("Night")
  expect text_of(tab, ".tip strong") == "Hedge" and tab.is_visible("Lamp")
  tab.press("a")
  expect text_of(tab, ".tip strong") == "Lamp"
  tab.click("Day")
  expect text_of(tab, ".tip strong") == "Path" and not tab.is_visible("Lamp")
}

test "the Placard and its key are there by day and at night" {
  tab = open_tab("/")
  (first, second) = each(("Day", "Night"), ("Night", "Day"))
  tab.click(first)
  tab.press("n")
  expect text_of(tab, ".tool[aria-pressed=true] span") == "Placard"
  tab.click(second)
  expect text_of(tab, ".tool[aria-pressed=true] span") == "Placard"
}
