import test_tabs { css, open_tab }
import ../page_helpers { coins, go_to, open_with, text_of }
import ../rules/helpers { winner }

with test_tabs

fn shared_link() -> Text {
  tab = open_with(winner(:green))
  tab.click("Share")
  expect tab.is_visible("A link to this park has been copied.")
  link = tab.copied() else panic("nothing was copied")
  expect link.starts_with("http")
  "/?{link.cut('?').1 else ""}"
}

test "a friend who opens the link gets the same park, and can undo that" {
  friend = open_tab(shared_link(), browser: "friend")
  friend.click("Load it")
  expect coins(friend) == "7" and text_of(friend, ".line-state") == "One line, 43 steps long."
  friend.click("Undo")
  expect coins(friend) == "148"
}

test "a friend who says no keeps their park, and isn't asked again" {
  friend = open_tab(shared_link(), browser: "friend")
  friend.click("Keep mine")
  friend.reload()
  expect coins(friend) == "148" and not friend.is_visible("Load it")
}

test "a damaged link changes nothing" {
  link = shared_link()
  for damaged in [link.first_bytes(link.size - 39), link.replace("green", "moon"), "{link}!"] {
    friend = open_tab(damaged, browser: "friend")
    expect friend.is_visible("That link is damaged, and has no park in it.")
      and coins(friend) == "148"
  }
}

test "Undo brings back the park that a link replaced, after a look at another venue" {
  friend = open_tab(shared_link(), browser: "friend")
  friend.click("Load it")
  for place in [Venue.creek, :green] { go_to(friend, place) }
  expect friend.is_enabled("Undo")
  friend.click("Undo")
  expect coins(friend) == "148"
}

test "so it does after another tab has built at another venue" {
  other = open_tab("/", browser: "friend")
  go_to(other, :creek)
  friend = open_tab(shared_link(), browser: "friend")
  friend.click("Load it")
  other.press_in(css("#park"), "shift+up")
  expect coins(other) == "219" and friend.is_enabled("Undo")
  friend.click("Undo")
  expect coins(friend) == "148"
}
