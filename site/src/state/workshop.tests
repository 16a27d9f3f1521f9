import random
import test_tabs { css, open_tab }
import ../page_helpers { coins, draw, go_to, open_bare_line, play_day, saved_park, text_of }
import ../rules/helpers { first_night, four_lamps }

with test_tabs

// The versions of one venue's park that one tab has made, and which of them it has gone back to.
data Versions { parks: List<Park> = [], current: Int = 0 }

test "a tab can undo and redo its steps at a venue and time just while that park is as it left it" {
  set_time_limit(3m)
  var rng = random.new(each(0..8))
  places = [(Venue.green, Time.day), each((Venue.creek, Time.day), (Venue.green, Time.night))]
  tabs = [open_tab("/"), open_tab("/")]
  var parks = places.map(((place, when)) => place.starter(when)), visiting = [0, 0]
  var versions = List.filled(2, List.filled(2, Versions {}))
  for _ in 0..30 {
    who = rng.below(2)
    (tab, here) = copy (tabs[who], visiting[who])
    edit mine = versions[who][here]
    is_as_left = mine.parks.get(mine.current) == parks[here]
    match rng.below(5) {
      0 => {
        visiting[who] = 1 - here
        go_to(tab, places[1 - here].0)
        tab.click(if places[1 - here].1 == :day { "Day" } else { "Night" })
      }
      1 | 2 => {
        (keys, to) = if rng.chance(0.6) {
          ("ctrl+z", mine.current - 1)
        } else {
          ("ctrl+shift+z", mine.current + 1)
        }

        tab.press(keys)
        if is_as_left and mine.parks.get(to) is some(park) {
          parks[here] = park
          mine.current = to
        }
      }
      else => {
        tab.press_in(css("#park"), ["shift+left", "shift+down", "shift+up"][rng.below(3)])
        built = saved_park(tab, places[here].0, places[here].1)
        if built == parks[here] { continue }
        earlier: List<Park> = if is_as_left { mine.parks[..mine.current] } else { [] }
        mine = Versions { parks: earlier + [parks[here], built], current: earlier.size + 1 }
        parks[here] = built
      }
    }

    expect places.map(((place, when)) => saved_park(tab, place, when)) == parks
    for i, it in tabs {
      (park, own) = (parks[visiting[i]], versions[i][visiting[i]])
      is_own = own.parks.get(own.current) == park
      expect coins(it) == "{park.coins_left()}"
      expect it.is_enabled("Undo") == (is_own and own.current > 0)
      expect it.is_enabled("Redo") == (is_own and own.current < own.parks.size - 1)
    }
  }
}

test "the night begins as the starting park, and lasts through a reload and a change of venue" {
  tab = open_tab("/")
  tab.click("Clear the plot")
  tab.click("Night")
  expect coins(tab) == "148" and tab.is_disabled("Undo")
  go_to(tab, :creek)
  tab.reload()
  expect text_of(tab, ".times [aria-pressed=true]") == "Night" and coins(tab) == "220"
}

test "switching closes the park, and forgets the stripe and the pin" {
  tab = open_tab("/")
  play_day(tab)
  tab.click("Day")
  expect tab.is_visible("Back to building") and tab.count(css(".mood-trail, .crowd-mark")) == 40
  for label in ["Night", "Day"] {
    tab.click(label)
    expect tab.is_visible("Open the park") and tab.count(css(".mood-trail, .crowd-mark")) == 0
  }
}

test "copying the day's park is one step to undo, even after a visit to Day" {
  tab = open_bare_line()
  expect not tab.is_visible("Copy my day park")
  tab.click("Night")
  for cell in four_lamps { draw(tab, "Lamp", [cell]) }
  tab.reload()
  expect coins(tab) == "136"
  tab.click("Copy my day park")
  expect coins(tab) == "223" and text_of(tab, ".line-state") == "One line, 19 steps long."
  tab.click("Day")
  expect coins(tab) == "223" and tab.is_disabled("Undo")
  tab.click("Night")
  tab.click("Undo")
  expect coins(tab) == "136" and saved_park(tab, :green, :night) == first_night(4)
  expect saved_park(tab, :green, :day).coins_left() == 223
}

test "clearing the plot at night can be undone too" {
  tab = open_bare_line(:night)
  tab.click("Clear the plot")
  expect coins(tab) == "240"
  tab.click("Undo")
  expect coins(tab) == "223"
}
