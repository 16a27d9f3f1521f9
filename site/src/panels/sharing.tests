import test_tabs { BrowserTab, css, open_tab }
import ../page_helpers {
  begin_key_drag, coins, draw, go_to, link_from, open_bare_line, open_night, open_park, open_with,
  play_day, saved_park, text_of,
}
import ../rules/helpers { at, first_night, winner }
import ../rules/trail_helpers { cells_of }

with test_tabs

fn shared_link() -> Text { link_from(open_with(winner(:green))) }

test "a friend who opens the link gets the same park, and can undo that" {
  friend = open_tab(shared_link(), browser: "friend")
  friend.click("Load it")
  expect coins(friend) == "7" and text_of(friend, ".line-state") == "One line, 43 steps long."
  friend.click("Undo")
  expect coins(friend) == "148"
}

test "a friend who says no keeps their park, and isn't asked again" {
  friend = open_tab(shared_link(), browser: "friend")
  friend.click("Keep mine")
  friend.reload()
  expect coins(friend) == "148" and not friend.is_visible("Load it")
}

test "a damaged link changes nothing" {
  link = shared_link()
  for damaged in [link.first_bytes(link.size - 39), link.replace("green", "moon"), "{link}!"] {
    friend = open_tab(damaged, browser: "friend")
    expect friend.is_visible("That link is damaged, and has no park in it.")
      and coins(friend) == "148"
  }
}

test "Undo brings back the park that a link replaced, after a look at another venue" {
  friend = open_tab(shared_link(), browser: "friend")
  friend.click("Load it")
  for place in [Venue.creek, :green] { go_to(friend, place) }
  expect friend.is_enabled("Undo")
  friend.click("Undo")
  expect coins(friend) == "148"
}

test "Undo brings back the park that a link replaced, after another tab has built elsewhere" {
  other = open_tab("/", browser: "friend")
  go_to(other, :creek)
  friend = open_tab(shared_link(), browser: "friend")
  friend.click("Load it")
  other.press_in(css("#park"), "shift+up")
  expect coins(other) == "219" and friend.is_enabled("Undo")
  friend.click("Undo")
  expect coins(friend) == "148"
}

fn time_of(tab: BrowserTab) -> Text { text_of(tab, ".times [aria-pressed=true]") }

test "a night's link asks first, opens at night with its lamps, and leaves the day's park alone" {
  friend = open_tab(link_from(open_night(first_night(4))), browser: "friend")
  expect friend.has_text(css("dialog"), "It will replace your night park at Teacup Green.")
  expect friend.stored(:local, "time") is none and friend.stored(:local, "parks") is none
  friend.click("Load it")
  expect time_of(friend) == "Night" and friend.count(css("#park .lamp")) == 4
  expect saved_park(friend, :green, :night) == first_night(4)
  expect saved_park(friend, :green, :day) == Venue.green.starter()
}

test "a link from before there were nights goes to Day, and leaves the night's park alone" {
  drawing = sketch.write(sketch.build(Venue.green.plot(), winner(:green)))
  tab = open_night(first_night(4))
  tab.visit("/?venue=green&park={codec.base64_url(drawing)}")
  tab.click("Load it")
  expect time_of(tab) == "Day" and coins(tab) == "7"
  expect saved_park(tab, :green, :night) == first_night(4)
}

test "a link with an unknown time, or with lamps by day, is damaged" {
  link = link_from(open_night(first_night(4)))
  friend = open_tab(link.replace("&time=night", each("&time=dusk", "")), browser: "friend")
  expect friend.is_visible("That link is damaged, and has no park in it.")
  expect time_of(friend) == "Day" and coins(friend) == "148"
}

test "roofing the pen keeps the line, in a reload and a link too, and is one step to undo" {
  tab = open_tab("/")
  if each(false, true) {
    tab.click("Tunnel")
    begin_key_drag(tab, at(8, 3), ["up", "up"])
    tab.key_up("shift")
  } else {
    draw(tab, "Tunnel", [at(8, 3), at(8, 1)])
  }

  roofed = saved_park(tab, :green)
  expect cells_of(roofed) == cells_of(Venue.green.starter()) and coins(tab) == "139"
  tab.click("Undo")
  expect saved_park(tab, :green) == Venue.green.starter() and coins(tab) == "148"
  tab.click("Redo")
  tab.reload()
  expect text_of(tab, ".line-state") == "One line, 39 steps long." and coins(tab) == "139"

  friend = open_tab(link_from(tab), browser: "friend")
  friend.click("Load it")
  expect saved_park(friend, :green) == roofed
  play_day(friend)
  expect text_of(friend, ".scores dd") == "49 | 60 | 6 of 24"
}

test "a placard lasts through a reload and a link, and Undo brings back one that was erased" {
  tab = open_bare_line()
  draw(tab, "Placard", [at(6, 7)])
  expect tab.count(css("#park .placard")) == 1 and tab.count(css(".reveal-tag")) == 0
  tab.reload()
  expect coins(tab) == "219" and tab.count(css("#park .placard")) == 1

  friend = open_tab(link_from(tab), browser: "friend")
  friend.click("Load it")
  expect coins(friend) == "219"
    and saved_park(friend, :green).pieces.get(at(6, 7)) == :post(:placard)

  draw(tab, "Erase", [at(6, 7)])
  expect coins(tab) == "223" and tab.count(css("#park .placard")) == 0
  tab.click("Undo")
  expect coins(tab) == "219" and tab.count(css("#park .placard")) == 1
}

test "Share copies the park as it's saved, even if another tab has changed it during the day" {
  (tab, other) = (open_tab("/"), open_tab("/"))
  open_park(tab)
  draw(other, "Hedge", [at(4, 10)])
  expect tab.is_visible("Back to building") and tab.count(css(".hedge")) == 4
  friend = open_tab(link_from(tab), browser: "friend")
  friend.click("Load it")
  expect friend.count(css(".hedge")) == 5 and coins(friend) == "147"
}
