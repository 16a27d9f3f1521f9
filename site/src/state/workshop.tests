import random
import test_tabs { css, open_tab }
import ../page_helpers {
  coins, draw, go_to, open_bare_line, open_with, play_day, saved_park, text_of,
}
import ../rules/helpers {
  at, bare_line, crosswise, first_night, four_lamps, stroke_of, switchbacks,
}
import ../rules/trail_helpers { cells_of }

with test_tabs

// The versions of one venue's park that one tab has made, and which of them it has gone back to.
data Versions { parks: List<Park> = [], current: Int = 0 }

test "a tab can undo and redo its steps at a venue and time just while that park is as it left it" {
  set_time_limit(3m)
  var rng = random.new(each(0..8))
  places = [(Venue.green, Time.day), each((Venue.creek, Time.day), (Venue.green, Time.night))]
  tabs = [open_tab("/"), open_tab("/")]
  var parks = places.map(((place, when)) => place.starter(when)), visiting = [0, 0]
  var versions = List.filled(2, List.filled(2, Versions {}))
  for _ in 0..30 {
    who = rng.below(2)
    (tab, here) = copy (tabs[who], visiting[who])
    edit mine = versions[who][here]
    is_as_left = mine.parks.get(mine.current) == parks[here]
    match rng.below(5) {
      0 => {
        visiting[who] = 1 - here
        go_to(tab, places[1 - here].0)
        tab.click(if places[1 - here].1 == :day { "Day" } else { "Night" })
      }
      1 | 2 => {
        (keys, to) = if rng.chance(0.6) {
          ("ctrl+z", mine.current - 1)
        } else {
          ("ctrl+shift+z", mine.current + 1)
        }

        tab.press(keys)
        if is_as_left and mine.parks.get(to) is some(park) {
          parks[here] = park
          mine.current = to
        }
      }
      else => {
        tab.press_in(css("#park"), ["shift+left", "shift+down", "shift+up"][rng.below(3)])
        built = saved_park(tab, places[here].0, places[here].1)
        if built == parks[here] { continue }
        earlier: List<Park> = if is_as_left { mine.parks[..mine.current] } else { [] }
        mine = Versions { parks: earlier + [parks[here], built], current: earlier.size + 1 }
        parks[here] = built
      }
    }

    expect places.map(((place, when)) => saved_park(tab, place, when)) == parks
    for i, it in tabs {
      (park, own) = (parks[visiting[i]], versions[i][visiting[i]])
      is_own = own.parks.get(own.current) == park
      expect coins(it) == "{park.coins_left()}"
      expect it.is_enabled("Undo") == (is_own and own.current > 0)
      expect it.is_enabled("Redo") == (is_own and own.current < own.parks.size - 1)
    }
  }
}

test "the night begins as the starting park, and lasts through a reload and a change of venue" {
  tab = open_tab("/")
  tab.click("Clear the plot")
  tab.click("Night")
  expect coins(tab) == "148" and tab.is_disabled("Undo")
  go_to(tab, :creek)
  tab.reload()
  expect text_of(tab, ".times [aria-pressed=true]") == "Night" and coins(tab) == "220"
}

test "switching closes the park, and forgets the stripe and the pin" {
  tab = open_tab("/")
  play_day(tab)
  tab.click("Day")
  expect tab.is_visible("Back to building") and tab.count(css(".mood-trail, .crowd-mark")) == 40
  for label in ["Night", "Day"] {
    tab.click(label)
    expect tab.is_visible("Open the park") and tab.count(css(".mood-trail, .crowd-mark")) == 0
  }
}

test "copying the day's park is one step to undo, even after a visit to Day" {
  tab = open_bare_line()
  expect not tab.is_visible("Copy my day park")
  tab.click("Night")
  for cell in four_lamps { draw(tab, "Lamp", [cell]) }
  tab.reload()
  expect coins(tab) == "136"
  tab.click("Copy my day park")
  expect coins(tab) == "223" and text_of(tab, ".line-state") == "One line, 19 steps long."
  tab.click("Day")
  expect coins(tab) == "223" and tab.is_disabled("Undo")
  tab.click("Night")
  tab.click("Undo")
  expect coins(tab) == "136" and saved_park(tab, :green, :night) == first_night(4)
  expect saved_park(tab, :green, :day).coins_left() == 223
}

test "clearing the plot at night can be undone" {
  tab = open_bare_line(:night)
  tab.click("Clear the plot")
  expect coins(tab) == "240"
  tab.click("Undo")
  expect coins(tab) == "223"
}

test "a whole drag is undone and redone as one step, and so is clearing the plot" {
  tab = open_tab("/")
  expect tab.is_disabled("Undo")
  draw(tab, "Hedge", [at(4, 10), at(9, 10)])
  tab.click("Clear the plot")
  expect coins(tab) == "240"
  tab.click("Undo")
  expect coins(tab) == "142"
  tab.click("Undo")
  expect coins(tab) == "148" and tab.is_disabled("Undo")
  tab.click("Redo")
  expect tab.count(css(".hedge")) == 10
}

test "one Undo brings back the route that a whole drag replaced" {
  tab = open_with("")
  draw(tab, "Path", switchbacks)
  draw(tab, "Path", crosswise)
  expect cells_of(saved_park(tab, :green)) == stroke_of(:pave(:path), crosswise).trail
  expect text_of(tab, ".line-state") == "One line, 31 steps long." and coins(tab) == "211"
  tab.click("Undo")
  expect cells_of(saved_park(tab, :green)) == stroke_of(:pave(:path), switchbacks).trail
}

test "another tab's work shows, and Undo can't wipe it out" {
  (first, second) = (open_tab("/"), open_tab("/"))
  draw(first, "Hedge", [at(4, 10)])
  draw(second, "Hedge", [at(6, 10)])
  expect coins(first) == "146" and first.is_disabled("Undo")
}

test "building goes on when nothing can be saved" {
  tab = open_tab("/")
  tab.set_storage_full(true)
  draw(tab, "Hedge", [at(4, 10)])
  draw(tab, "Hedge", [at(6, 10)])
  expect coins(tab) == "146"
}

test "a misread loop is drawn again for nothing, and stays right after a reload" {
  tab = open_with("")
  draw(tab, "Bridge", [at(2, 9)])
  draw(tab, "Path", [at(2, 10), at(2, 7), at(4, 7), at(4, 9)])
  draw(tab, "Path", [at(11, 1), at(11, 5), at(1, 5), at(1, 9), at(4, 9)])
  expect coins(tab) == "210"
  wanted = [at(2, 10), at(2, 7), at(4, 7), at(4, 9), at(1, 9), at(1, 5), at(11, 5), at(11, 1)]
  draw(tab, "Path", wanted)
  tab.reload()
  expect text_of(tab, ".line-state") == "One line, 29 steps long." and coins(tab) == "210"
  expect cells_of(saved_park(tab, :green)) == stroke_of(:pave(:path), wanted).trail
}

test "erasing a loose tile leaves the line as long as it was, after a reload too" {
  tab = open_with("")
  draw(tab, "Path", [
    at(2, 10), at(3, 10), at(3, 9), at(5, 9), at(5, 10), at(6, 10), at(6, 7), at(5, 7), at(5, 6),
    at(4, 6), at(4, 5), at(7, 5), at(7, 4), at(8, 4), at(8, 3), at(10, 3), at(10, 1), at(11, 1),
  ])
  draw(tab, "Path", [
    at(7, 4), at(7, 3), at(6, 3), at(6, 2), at(4, 2), at(4, 3), at(3, 3), at(3, 5), at(2, 5),
    at(2, 8), at(4, 8), at(4, 6),
  ])
  expect text_of(tab, ".line-state").starts_with("One line, 39 steps long. It leaves out 2 loose")
  before = cells_of(saved_park(tab, :green))
  draw(tab, "Erase", [at(6, 5)])
  tab.reload()
  expect text_of(tab, ".line-state").starts_with("One line, 39 steps long. It leaves out 1 loose")
  expect coins(tab) == "202" and cells_of(saved_park(tab, :green)) == before
}

test "what can't be built is explained, and costs nothing" {
  tab = open_tab("/")
  draw(tab, "Path", [at(1, 2)])
  expect tab.is_visible("Only a bridge can go on water.") and tab.is_disabled("Undo")
  for x, name in ["Volcano", "Dragon", "Octopus", "Juggler", "Balloons"] {
    draw(tab, name, [at(x + 4, 10)])
  }

  draw(tab, "Tunnel", [at(4, 0), at(10, 0)])
  expect tab.is_visible("You're 4 coins short. Erasing gives a full refund.") and coins(tab) == "0"
}

test "a piece that would reroute the line is refused with a message, and isn't a step to undo" {
  tab = open_with("")
  draw(tab, "Bridge", [at(5, 7)])
  draw(tab, "Path", [
    at(2, 10), at(2, 7), at(7, 7), at(7, 9), at(5, 9), at(5, 5), at(11, 5), at(11, 1),
  ])
  draw(tab, "Bridge", [at(4, 7)])
  message = "A piece was left out, since it would reroute the line."
  expect coins(tab) == "208" and not tab.is_visible(message)

  (label, cell) = each(("Bridge", at(5, 8)), ("Tunnel", at(5, 7)))
  draw(tab, label, [cell])
  expect tab.is_visible(message)
  expect text_of(tab, ".line-state") == "One line, 27 steps long." and coins(tab) == "208"
  tab.click("Undo")
  expect coins(tab) == "212"
}

test "a lamp that's refused is explained, costs nothing, and isn't a step to undo" {
  tab = open_bare_line(:night)
  draw(tab, "Lamp", [at(6, 7)])
  draw(tab, "Hedge", [at(6, 6)])
  message = "A lamp can only go on empty grass."
  expect not tab.is_visible(message)
  draw(tab, "Lamp", [each(at(6, 5), at(6, 6), at(1, 2), at(2, 10))])
  expect tab.is_visible(message) and coins(tab) == "219"
  draw(tab, "Erase", [at(6, 7)])
  expect coins(tab) == "222"
  for _ in 0..2 { tab.click("Undo") }
  expect coins(tab) == "220"
}

test "a placard that's refused is explained, costs nothing, and isn't a step to undo" {
  tab = open_bare_line()
  draw(tab, "Placard", [at(6, 7)])
  message = "A placard can only go on empty grass."
  expect not tab.is_visible(message)
  draw(tab, "Placard", [each(at(6, 5), at(1, 2), at(2, 10), at(6, 7))])
  expect tab.is_visible(message) and coins(tab) == "219"
  tab.click("Undo")
  expect coins(tab) == "223" and tab.is_disabled("Undo")
}

test "an Erase that can't keep the line is refused with a message, and isn't a step to undo" {
  tab = open_with("\n.......+\n.....v<^..>^\n.....>>^>>^\n..>>>>^\n..^\n..^\n>>^\n^<<\n..^")
  message = "Nothing was erased, since it would shorten the line."
  (state, left) = (text_of(tab, ".line-state"), coins(tab))
  expect not tab.is_visible(message)
  draw(tab, "Erase", [at(7, 1)])
  expect tab.is_visible(message) and tab.is_disabled("Undo")
  expect text_of(tab, ".line-state") == state and coins(tab) == left
}

test "an Erase drag that comes back to a tunnel takes the path too, and is one step to undo" {
  tab = open_tab("/")
  draw(tab, "Erase", [at(2, 8), at(1, 8), at(2, 8)])
  expect not saved_park(tab, :green).pieces.has(at(2, 8))
  expect text_of(tab, ".line-state").starts_with("The line stops short.") and coins(tab) == "152"
  tab.click("Undo")
  expect text_of(tab, ".line-state") == "One line, 39 steps long." and coins(tab) == "148"
}

test "a drag that's too dear, and then ends on bad ground, only reports the ground" {
  tab = open_with("\n".repeat(10) + "....12345678")
  for corners in [[at(0, 7), at(0, 6)], [at(4, 9), at(13, 9)], [at(4, 8), at(7, 8)]] {
    draw(tab, "Tunnel", corners)
  }

  expect coins(tab) == "10"
  overshoots = each(true, false)
  draw(tab, "Path", if overshoots { bare_line + [at(12, 1)] } else { bare_line })
  expect coins(tab) == "0"
  expect tab.is_visible("The gate, the platform and the ride have to stay clear.") == overshoots
  expect tab.is_visible("You're 7 coins short. Erasing gives a full refund.") == not overshoots
}

test "Undo goes back 200 steps, and no further" {
  set_time_limit(3m)
  tab = open_with("")
  tab.click("Gnome")

  // Enter builds as a click does, and needs no Chromium, where this would take over a minute. The
  // arrows go from the gate to (6, 5).
  tab.focus(css("#park"))
  for arrow in List.filled(5, "up") + List.filled(4, "right") { tab.press(arrow) }
  for step in 0..201 {
    tab.press(if step % 2 == 0 { "left" } else { "right" })
    tab.press("enter")
  }

  for _ in 0..200 {
    expect tab.is_enabled("Undo")
    tab.click("Undo")
  }

  expect tab.is_disabled("Undo") and coins(tab) == "232"
  expect saved_park(tab, :green).find(:gnome) == at(5, 5)
}
