import test_tabs { css, open_tab }

with test_tabs

test "the help says what blocks the view, and what doesn't" {
  tab = open_tab("/")
  tab.click("How to play")
  expect tab.is_visible("What blocks the view")
  expect tab.has_text(css("dialog"), "Trees always do. So do hedges and tunnels,")
  expect tab.has_text(css("dialog"), "Spectacles, the ride and bridges hide nothing.")
}

test "the help says how to put a misread line right" {
  tab = open_tab("/")
  tab.click("How to play")
  expect tab.is_visible("If the line goes the wrong way")
  expect tab.has_text(css("dialog"), "from the gate to the platform, without letting go.")
}

test "the help explains the night" {
  tab = open_tab("/")
  tab.click("How to play")
  expect tab.is_visible("At night")
  for words in [
    "only see what's lit",
    "costs 3 coins",
    "five-by-five",
    "Copy my day park",
    "Unlit",
  ] {
    expect tab.has_text(css("dialog"), words)
  }
}

test "the help explains placards" {
  tab = open_tab("/")
  tab.click("How to play")
  expect tab.is_visible("Placards")
  for words in ["costs 4 coins", "by 5 points the first time", "light it at night", "after three"] {
    expect tab.has_text(css("dialog"), words)
  }
}
