import test_tabs { BrowserTab, css, open_tab }
import ../page_helpers { coins, open_bare_line, open_night, play_day, point }
import ../rules/helpers { at, bare_park, clicked, first_night, orchard_night }
import ../rules/venue { Venue }

with test_tabs

fn shows_light_of(tab: BrowserTab, park: Park) -> Bool {
  lit = grid.all_cells.filter(cell => sight.is_lit(park, cell))
  tab.attribute(css(".pool"), "d") == ground.squares(lit, 0.5)
}

test "the night's sky and its dark are only there at night" {
  tab = open_tab("/")
  expect tab.count(css(".night-sky, .veil, .pool, .unlit, [filter^=url]")) == 0
  tab.click("Night")
  expect tab.count(css(".night-sky, .veil, .pool")) == 3 and tab.count(css(".cloud")) == 0
  expect tab.count(css("[filter^=url] .spectacle")) == 3
}

test "the pools cover just the cells that are lit, and the rest of the paving is dark" {
  // Each of these has two tunnels, besides its unlit steps.
  (place, park, unlit) =
    each((Venue.green, first_night(3), 29), (Venue.orchard, orchard_night(), 9))
  tab = open_night(park, place)
  expect shows_light_of(tab, park) and tab.count(css(".paving.unlit")) == unlit + 2
  expect tab.count(css("[filter^=url] .spectacle")) == 0
}

test "a pool follows its lamp as it's dragged, and goes out where the lamp can't stand" {
  tab = open_bare_line(:night)
  tab.click("Lamp")
  point(tab, 6, 8)
  tab.pointer_down()
  for (x, y) in [(6, 7), (6, 5), (8, 3)] {
    point(tab, x, y)
    expect shows_light_of(tab, clicked(bare_park(:night), :post(:lamp), [at(x, y)]))
  }

  tab.pointer_up()
  expect coins(tab) == "220" and tab.count(css("#park .lamp")) == 1
}

test "the night fits a phone, and its dark is painted under the guests and the stripe" {
  tab = open_night(first_night(3))
  tab.resize(360, 700)
  expect not tab.overflows_horizontally(css("html"))
  play_day(tab)
  tab.click("Mabel")
  expect not tab.overflows_horizontally(css("html"))
  expect tab.count(css(".veil ~ .mood-trail")) == 39 and tab.count(css(".veil ~ g > .guest")) == 24
}
