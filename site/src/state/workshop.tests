import random
import test_tabs { css, open_tab }
import ../page_helpers { coins, go_to, saved_park }

with test_tabs

// The versions of one venue's park that one tab has made, and which of them it has gone back to.
data Versions { parks: List<Park> = [], at: Int = 0 }

test "a tab can undo and redo its steps at a venue just while that park is as it left it" {
  var rng = random.new(each(0..8))
  (places, tabs) = ([Venue.green, :creek], [open_tab("/"), open_tab("/")])
  var parks = places.map(place => place.starter()), visiting = [0, 0]
  var versions = List.filled(2, List.filled(2, Versions {}))
  for _ in 0..30 {
    who = rng.below(2)
    (tab, here) = copy (tabs[who], visiting[who])
    edit mine = versions[who][here]
    is_as_left = mine.parks.get(mine.at) == parks[here]
    match rng.below(5) {
      0 => {
        visiting[who] = 1 - here
        go_to(tab, places[1 - here])
      }
      1 | 2 => {
        (keys, to) = if rng.chance(0.6) {
          ("ctrl+z", mine.at - 1)
        } else {
          ("ctrl+shift+z", mine.at + 1)
        }

        tab.press(keys)
        if is_as_left and mine.parks.get(to) is some(park) {
          parks[here] = park
          mine.at = to
        }
      }
      else => {
        tab.press_in(css("#park"), ["shift+left", "shift+down", "shift+up"][rng.below(3)])
        built = saved_park(tab, places[here])
        if built == parks[here] { continue }
        earlier: List<Park> = if is_as_left { mine.parks[..mine.at] } else { [] }
        mine = Versions { parks: earlier + [parks[here], built], at: earlier.size + 1 }
        parks[here] = built
      }
    }

    expect places.map(place => saved_park(tab, place)) == parks
    for i, it in tabs {
      (park, own) = (parks[visiting[i]], versions[i][visiting[i]])
      is_own = own.parks.get(own.at) == park
      expect coins(it) == "{park.coins_left()}"
      expect it.is_enabled("Undo") == (is_own and own.at > 0)
      expect it.is_enabled("Redo") == (is_own and own.at < own.parks.size - 1)
    }
  }
}
