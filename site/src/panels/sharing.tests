import test_tabs { BrowserTab, css, open_tab }
import ../page_helpers { coins, go_to, link_from, open_night, open_with, saved_park, text_of }
import ../rules/helpers { first_night, winner }

with test_tabs

fn shared_link() -> Text { link_from(open_with(winner(:green))) }

test "a friend who opens the link gets the same park, and can undo that" {
  friend = open_tab(shared_link(), browser: "friend")
  friend.click("Load it")
  expect coins(friend) == "7" and text_of(friend, ".line-state") == "One line, 43 steps long."
  friend.click("Undo")
  expect coins(friend) == "148"
}

test "a friend who says no keeps their park, and isn't asked again" {
  friend = open_tab(shared_link(), browser: "friend")
  friend.click("Keep mine")
  friend.reload()
  expect coins(friend) == "148" and not friend.is_visible("Load it")
}

test "a damaged link changes nothing" {
  link = shared_link()
  for damaged in [link.first_bytes(link.size - 39), link.replace("green", "moon"), "{link}!"] {
    friend = open_tab(damaged, browser: "friend")
    expect friend.is_visible("That link is damaged, and has no park in it.")
      and coins(friend) == "148"
  }
}

test "Undo brings back the park that a link replaced, after a look at another venue" {
  friend = open_tab(shared_link(), browser: "friend")
  friend.click("Load it")
  for place in [Venue.creek, :green] { go_to(friend, place) }
  expect friend.is_enabled("Undo")
  friend.click("Undo")
  expect coins(friend) == "148"
}

test "so it does after another tab has built at another venue" {
  other = open_tab("/", browser: "friend")
  go_to(other, :creek)
  friend = open_tab(shared_link(), browser: "friend")
  friend.click("Load it")
  other.press_in(css("#park"), "shift+up")
  expect coins(other) == "219" and friend.is_enabled("Undo")
  friend.click("Undo")
  expect coins(friend) == "148"
}

fn time_of(tab: BrowserTab) -> Text { text_of(tab, ".times [aria-pressed=true]") }

test "a night's link asks first, opens at night with its lamps, and leaves the day's park alone" {
  friend = open_tab(link_from(open_night(first_night(4))), browser: "friend")
  expect friend.has_text(css("dialog"), "It will replace your night park at Teacup Green.")
  expect friend.stored(:local, "time") is none and friend.stored(:local, "parks") is none
  friend.click("Load it")
  expect time_of(friend) == "Night" and friend.count(css("#park .lamp")) == 4
  expect saved_park(friend, :green, :night) == first_night(4)
  expect saved_park(friend, :green, :day) == Venue.green.starter()
}

test "a link from before there were nights goes to Day, and leaves the night's park alone" {
  drawing = sketch.write(sketch.build(Venue.green.plot(), winner(:green)))
  tab = open_night(first_night(4))
  tab.visit("/?venue=green&park={codec.base64_url(drawing)}")
  tab.click("Load it")
  expect time_of(tab) == "Day" and coins(tab) == "7"
  expect saved_park(tab, :green, :night) == first_night(4)
}

test "a link with an unknown time, or with lamps by day, is damaged" {
  link = link_from(open_night(first_night(4)))
  friend = open_tab(link.replace("&time=night", each("&time=dusk", "")), browser: "friend")
  expect friend.is_visible("That link is damaged, and has no park in it.")
  expect time_of(friend) == "Day" and coins(friend) == "148"
}
