import test_tabs { css, open_tab, wait }
import ../page_helpers { coins, draw, go_to, open_night, open_park, open_with, play_day, text_of }
import ../rules/helpers { at, bare_line, bare_park, day_of, hedged_creek, orchard_night, winner }
import ../rules/sketch

with test_tabs

test "a poor day earns no stars, and says what to try" {
  tab = open_tab("/")
  play_day(tab)
  expect tab.is_visible("The ride wins, for now") and tab.count(css(".goals .earned")) == 0
  expect tab.texts(css(".tips li")).size == 3 and tab.count(css(".onward")) == 0
  expect tab.texts(css(".blurb small")) == ["★★★★☆ Otis", "★☆☆☆☆ Yara"]
  tab.click(css(".blurb", showing: "Yara"))
  expect text_of(tab, ".guest-card h2") == "Yara"
  tab.click("Close Yara's journey")
  expect tab.is_visible("The ride wins, for now")
}

test "reviews come in newest first, as guests leave the ride" {
  tab = open_tab("/")
  open_park(tab)
  wait(32s)
  expect tab.texts(css(".blurb small")).map(line => "{line.cut(' ').1 else ""}")
    == ["Gus", "Priya", "Otis", "Mabel"]
}

test "stars are kept through a reload, and a worse day doesn't take them away" {
  tab = open_with(winner(:green))
  play_day(tab)
  expect tab.is_visible("The queue is the ride!") and tab.count(css(".goals .earned")) == 3
  expect text_of(tab, ".scores dd") == "91 | 60 | 24 of 24"
  tab.reload()
  tab.click("Clear the plot")
  draw(tab, "Path", bare_line)
  play_day(tab)
  expect tab.count(css(".goals .earned")) == 0
  expect text_of(tab, ".day-stars .stars") == "★★★ | ☆☆☆ | ☆☆☆"
  expect text_of(tab, ".night-stars .stars") == "☆☆☆ | ☆☆☆ | ☆☆☆"
}

test "a day that's abandoned earns nothing, here or at the next venue" {
  tab = open_with(winner(:green))
  open_park(tab)
  wait(2s)
  go_to(tab, :creek)
  expect tab.is_disabled("Open the park") and tab.count(css(".guest")) == 0
  expect text_of(tab, ".day-stars .stars") == "☆☆☆ | ☆☆☆ | ☆☆☆"
}

test "each venue keeps its own park, and Undo stays behind" {
  tab = open_with(winner(:green))
  draw(tab, "Hedge", [at(0, 5)])
  play_day(tab)
  tab.click("On to Molehill Creek")
  expect coins(tab) == "220" and tab.is_disabled("Undo") and tab.count(css(".trail-key")) == 0
  draw(tab, "Bridge", [at(7, 9)])
  tab.reload()
  expect text_of(tab, ".side h2") == "Molehill Creek" and coins(tab) == "215"
  go_to(tab, :green)
  expect coins(tab) == "6"
}

// A line of 19 steps, which pleases those who get into it, but has no room for the last guest.
const short_line =
  "\n\n..........5^6\n...........n\n........#7#n\n..>ee>ee>>e^\n.8^#4#\n.#n\n..n\n..^3"

test "the worst review may be from someone who was turned away" {
  tab = open_with(short_line)
  play_day(tab)
  expect text_of(tab, ".headcount").ends_with("1 turned away")
  expect tab.texts(css(".blurb small"))[1] == "★☆☆☆☆ Abe"
}

test "no guest's review has more stars than the best, or fewer than the worst" {
  (place, drawing) = each(
    (Venue.green, short_line),
    (Venue.green, sketch.write(bare_park())),
    (Venue.creek, hedged_creek),
    (Venue.orchard, winner(:orchard)),
  )
  tab = open_with(drawing, place)
  play_day(tab)
  posted = day_of(place, drawing).guests.filter_map(guest => review.write(guest, place.ride)?.stars)
  shown = tab.texts(css(".blurb .stars")).map(stars => stars.replace("☆", "").char_count())
  expect shown.first() == posted.max() and shown.last() == posted.min()
}

test "a night's stars go beside the day's, which stay as they were" {
  tab = open_night(orchard_night(), :orchard)
  tab.store(:local, "trophies", `{"stars": {"green": 2, "orchard": 1}}`)
  expect tab.count(css(".goals .earned")) == 0
  expect tab.has_text(css(".goals"), "the queue scores 78")
  play_day(tab)
  expect text_of(tab, ".scores dd") == "90 | 60 | 32 of 32"
  for _ in 0..2 {
    expect text_of(tab, ".night-stars .stars") == "☆☆☆ | ☆☆☆ | ★★★"
    expect text_of(tab, ".day-stars .stars") == "★★☆ | ☆☆☆ | ★☆☆"
    expect tab.count(css(".goals .earned")) == 3
    tab.reload()
  }

  tab.click("Day")
  expect tab.count(css(".goals .earned")) == 1 and tab.has_text(css(".goals"), "scores 72")
}

test "switching before closing time earns no stars" {
  (tab, other_time) = if each(true, false) {
    (open_night(orchard_night(), :orchard), "Day")
  } else {
    (open_with(winner(:green)), "Night")
  }

  open_park(tab)
  wait(2s)
  tab.click(other_time)
  wait(3m)
  expect tab.is_visible("Open the park") and not text_of(tab, ".venues .stars").contains("★")
}
