import test_tabs { BrowserTab, css, open_tab }
import ../page_helpers {
  coins, draw, open_bare_line, open_night, open_with, play_day, point, text_of,
}
import ../rules/forecast
import ../rules/grid
import ../rules/helpers { at, first_night, four_lamps, hedged_creek, orchard_night, winner }
import ../rules/railings
import ../rules/sight
import ../rules/sketch
import ../rules/venue { Venue }
import ../scene/curve
import ../scene/iso
import ../scene/staging

with test_tabs

fn reveals(tab: BrowserTab) -> List<Text> { tab.texts(css(".reveals li")) }

test "the reveals are listed in the order that guests meet them, and follow the hedges" {
  tab = open_bare_line()
  expect reveals(tab) == []
  draw(tab, "Gnome", [at(9, 4)])
  draw(tab, "Dragon", [at(3, 7)])
  draw(tab, "Volcano", [at(1, 0)])
  expect reveals(tab) == [
    "Dragon Step 1, seen too far off 55%",
    "Gnome Step 9, seen too far off 30%",
    "Volcano Nobody sees it 0%",
  ]
  draw(tab, "Hedge", [at(3, 8)])
  expect reveals(tab)[0] == "Dragon Step 4, up close 100%"
  expect tab.texts(css(".reveal-tag")) == ["100%", "30%", "0%"]

  // The dotted line runs from cell (2, 7) to cell (3, 7).
  expect tab.attribute(css(".reveal-line path[d^='M 266']"), "d") == "M 266.0 271.0 L 302.0 292.0"
}

// How many of the 154 cells aren't shaded.
fn lit_cells(tab: BrowserTab) -> Int {
  154 - (tab.attribute(css(".shade"), "d") else "").bytes.count(letter => letter == 'M')
}

test "Look shades all that's hidden from the spot that it points at" {
  tab = open_with("\n".repeat(9) + ".###\n.#.#")
  tab.click("Look")
  point(tab, 2, 10)

  // Those are the gate and the three hedges that share a side with it.
  expect lit_cells(tab) == 4
  point(tab, 8, 8)
  expect tab.count(css(".shade")) == 0
}

test "a whole day leaves a stripe of moods on the path, and a day cut short doesn't" {
  tab = open_bare_line()
  tab.click("Open the park")
  tab.click("Back to building")
  expect tab.count(css(".mood-trail")) == 0
  play_day(tab)
  tab.click("Back to building")
  expect tab.count(css(".mood-trail")) == 19 and tab.count(css(".trail-key")) == 1
}

// The stripe's color at a position in the first park's line, where 0 is red and 130 is green.
fn trail_hue(tab: BrowserTab, position: Int) -> Int {
  course = curve.stretches(railings.join(Venue.green.starter()))[position].course
  color = tab.attribute(css(".mood-trail[d='{course.path()}']"), "stroke") else ""
  (color.strip_prefix("hsl(") else "").cut(' ').0.to_int() else panic("that isn't a color")
}

test "the first park's stripe is green by the windmill, and red in the cattle pen" {
  tab = open_tab("/")
  play_day(tab)
  expect trail_hue(tab, 3) > 70 and trail_hue(tab, 30) < 30
}

test "Look shows the view from a bridge when it points at the deck" {
  tab = open_tab("/")
  tab.click("Look")
  point(tab, 7, 6)
  from_bridge = lit_cells(tab)

  // The bridge's foot is at (482, 355), and this is the middle of its deck.
  tab.point_at(css("#park"), 482.0, 328.0)
  expect tab.count(css(".shade")) == 1 and lit_cells(tab) == from_bridge
}

test "a reveal from a bridge is marked on the deck, and not on the path beneath" {
  tab = open_tab("/")
  expect reveals(tab)[2] == "Fountain Step 10, seen too far off 30%"
  expect tab.count(css(".reveal-line ellipse[transform='translate(482.0 328.0)']")) == 1
}

test "Look finds each spot of the line at the height that a guest on it is drawn" {
  place = each(Venue.all)
  tab = open_with(winner(place), place)
  tab.click("Look")
  line = railings.join(sketch.build(place.plot(), winner(place)))
  for stretch in curve.stretches(line) {
    // A guest who cuts a corner can be hidden by a tunnel's roof, but the cell's middle isn't.
    middle = iso.middle(stretch.spot.cell, z: staging.on_stretch(0, stretch, 0.5).at.z)
    tab.point_at(css("#park"), middle.screen_x(), middle.screen_y())
    expect lit_cells(tab)
      == grid.all_cells.count(cell => sight.can_see_cell(line.park, stretch.spot, cell))
  }
}

test "each reveal is marked where a guest who sees it is drawn" {
  (place, drawing) =
    each((Venue.green, sketch.write(Venue.green.starter())), (Venue.creek, hedged_creek))
  tab = open_with(drawing, place)
  line = railings.join(sketch.build(place.plot(), drawing))
  for it in forecast.reveals(line) {
    position = it.surprise?.beat else continue
    feet = staging.on_stretch(0, curve.stretches(line)[position], 0.5).at
    expect tab.count(css(".reveal-line ellipse[transform='{feet.translate()}']")) > 0
  }
}

test "the first night's spectacles are unlit, and its tip says to light the windmill" {
  tab = open_tab("/")
  expect tab.count(css(".unlit-count")) == 0
  tab.click("Night")
  expect text_of(tab, ".line-state") == "One line, 39 steps long." and coins(tab) == "148"
  expect text_of(tab, ".unlit-count") == "35 steps are unlit."
  expect text_of(tab, ".reveal-tag") == "Unlit | Unlit | Unlit"
  expect reveals(tab) == ["Gnome Unlit 0%", "Fountain Unlit 0%", "Windmill Unlit 0%"]
  play_day(tab)
  expect text_of(tab, ".scores dd") == "38 | 60 | 0 of 24" and tab.count(css(".crowd-mark")) == 0
  expect text_of(tab, ".tips li").starts_with("Light the windmill.")
}

test "three lamps reveal the first night's spectacles, and a fourth reveals the crowd" {
  set_time_limit(2m)
  tab = open_night(first_night(0))
  for cell in four_lamps[..3] { draw(tab, "Lamp", [cell]) }
  expect text_of(tab, ".unlit-count") == "29 steps are unlit." and coins(tab) == "139"
  expect reveals(tab) == [
    "Gnome Step 1, seen too far off 55%",
    "Windmill Step 4, fairly close 80%",
    "Fountain Step 10, seen too far off 30%",
  ]

  draw(tab, "Lamp", four_lamps[3..])
  expect text_of(tab, ".unlit-count") == "15 steps are unlit."
  play_day(tab)
  expect text_of(tab, ".scores dd") == "49 | 60 | 4 of 24" and text_of(tab, ".crowd-mark") == "11"
  expect text_of(tab, ".tips li").starts_with("Someone saw 11 people ahead. That was at step 20,")
}

test "the count of unlit steps follows lamps and their shadows" {
  tab = open_bare_line(:night)
  draw(tab, "Lamp", [at(6, 7)])
  expect text_of(tab, ".unlit-count") == "14 steps are unlit."
  draw(tab, "Hedge", [at(6, 6)])
  expect text_of(tab, ".unlit-count") == "17 steps are unlit."
  orchard = open_night(orchard_night(), :orchard)
  expect text_of(orchard, ".line-state, .unlit-count")
    == "One line, 29 steps long. | 9 steps are unlit."
}

test "at night, Look shades all that's unlit too" {
  tab = open_bare_line(:night)
  draw(tab, "Lamp", [at(6, 7)])
  tab.click("Look")
  point(tab, 6, 5)
  expect lit_cells(tab) == 21
}
