import random
import test_tabs { BoundingBox, BrowserTab, css, open_tab, wait }
import ./page_helpers {
  begin_key_drag, coins, draw, open_bare_line, open_with, point, saved_park, text_of,
}
import ./panels/toolbox
import ./rules/grid { Cell, Direction }
import ./rules/helpers { at, bare_line, bare_park, winner }
import ./rules/sketch
import ./rules/tools { Stroke, Tool }
import ./rules/venue { Venue }

with test_tabs

test "one drag from the gate to the platform makes a line, which is there after a reload" {
  tab = open_with("")
  expect tab.is_visible("From here") and tab.is_visible("To here")
  draw(tab, "Path", bare_line)
  expect text_of(tab, ".line-state") == "One line, 19 steps long." and coins(tab) == "223"
  expect tab.count(css(".marker")) == 0
  tab.reload()
  expect text_of(tab, ".line-state") == "One line, 19 steps long." and coins(tab) == "223"
}

test "a loop is left loose until a bridge goes on the crossing" {
  tab = open_with("")
  draw(tab, "Path", [at(2, 10), at(2, 5), at(8, 5), at(8, 7), at(6, 7), at(6, 1), at(11, 1)])
  expect text_of(tab, ".line-state").starts_with("One line, 19 steps long. It leaves out 7 loose")
  expect tab.count(css(".loose")) == 7
  draw(tab, "Bridge", [at(6, 5)])
  expect text_of(tab, ".line-state") == "One line, 27 steps long."
}

test "the keyboard can lay a line, starting from where it stops short" {
  tab = open_with("")
  for _ in 0..5 { tab.press_in(css("#park"), "shift+up") }
  for _ in 0..9 { tab.press("shift+right") }
  for _ in 0..4 { tab.press("shift+up") }
  expect text_of(tab, ".line-state") == "One line, 19 steps long."
  tab.click("Gnome")
  tab.press_in(css("#park"), "left")
  tab.press("enter")
  expect coins(tab) == "215"
}

test "building lands in the right cell when zoomed in, and a double click doesn't zoom" {
  tab = open_with("")
  tab.click("Hedge")
  before = tab.bounding_box(css("#park"))
  point(tab, 6, 5)
  tab.double_click(css("#park"))
  wait(1s)
  expect tab.bounding_box(css("#park")) == before
  tab.click("Zoom in")
  wait(1s)
  expect tab.bounding_box(css("#park")).width > before.width * 1.5
  draw(tab, "Erase", [at(6, 5)])
  expect coins(tab) == "240"
}

test "the eraser takes the hedge that it's on, and not the path behind" {
  tab = open_with("\n\n\n\n....++\n....+#")
  tab.click("Erase")

  // The hedge's foot is at (446, 292), and this is on its top.
  tab.point_at(css("#park"), 446.0, 264.0)
  tab.pointer_down()
  tab.point_at(css("#park"), 447.0, 263.0)
  tab.pointer_up()
  expect tab.count(css(".hedge")) == 0 and tab.count(css(".loose")) == 3
}

test "opening the park partway through a drag leaves the drag out" {
  tab = open_tab("/")
  tab.click("Hedge")
  point(tab, 6, 10)
  tab.pointer_down()
  tab.press("o")
  point(tab, 8, 10)
  tab.pointer_up()
  expect tab.is_visible("Back to building") and tab.count(css(".hedge")) == 4
  tab.click("Back to building")
  expect coins(tab) == "148"
}

test "a spectacle that's carried across the line with Shift doesn't knock it down" {
  tab = open_bare_line()
  tab.click("Gnome")
  begin_key_drag(tab, at(10, 3), ["right", "right"])
  tab.key_up("shift")
  expect text_of(tab, ".line-state") == "One line, 19 steps long." and coins(tab) == "215"
}

test "a tunnel that's erased with Shift comes down to path, and no further" {
  tab = open_with(sketch.write(bare_park()).replace(">", "e"))
  tab.click("Erase")
  begin_key_drag(tab, at(9, 5), ["left", "left", "left"])
  tab.key_up("shift")
  expect text_of(tab, ".line-state") == "One line, 19 steps long."
  expect tab.count(css(".tunnel")) == 5
}

table arrow_for(way: Direction) -> Str {
  :east  => "right"
  :south => "down"
  :west  => "left"
  :north => "up"
}

test "a drag with the keys builds what the pointer's stroke does, and is undone as one step" {
  tool = each(toolbox.basics + [Tool.spectacle(:gnome), :spectacle(:fountain)])
  var rng = random.new(each(0..5))
  start = grid.all_cells[rng.below(grid.all_cells.size)]
  ways = List.filled_by(8, _ => Direction.all[rng.below(4)])
  tab = open_with(winner(:green))
  tab.click(toolbox.title(tool))
  begin_key_drag(tab, start, ways.map(way => arrow_for(way)))
  tab.key_up("shift")

  var stroke = Stroke(tool, start), here = start
  for way in ways {
    here = here.step(way) else here
    stroke.drag_to(here)
  }

  before = sketch.build(Venue.green.plot(), winner(:green))
  expect saved_park(tab, :green) == stroke.applied_to(before).0
  tab.press("ctrl+z")
  expect saved_park(tab, :green) == before and tab.is_disabled("Undo")
}

test "a drag with the keys is kept when the focus leaves or another key comes, but not on Escape" {
  tab = open_bare_line()
  begin_key_drag(tab, at(4, 8), ["right", "right"])
  tab.focus("Share")
  expect saved_park(tab, :green).pieces.size == 17 + 3
  tab.press_in(css("#park"), "right")
  tab.press("ctrl+z")
  expect saved_park(tab, :green).pieces.size == 17 + 4
  tab.press("right")
  expect coins(tab) == "218"
  tab.press("escape")
  tab.key_up("shift")
  expect coins(tab) == "219"
}

test "the pointer doesn't drag the keys' path away" {
  tab = open_bare_line()
  begin_key_drag(tab, at(4, 8), ["right"])
  point(tab, 10, 3)
  tab.pointer_down()
  tab.pointer_up()
  tab.hover("Share")
  tab.press("right")
  tab.key_up("shift")
  expect coins(tab) == "220"
}

// Where the ghost of the piece in hand is drawn. It fails the test if there are several.
fn ghost(tab: BrowserTab) -> Cell? {
  if tab.count(css(".ghost-piece")) == 0 { return none }
  expect tab.count(css(".ghost-piece")) == 1
  place = tab.attribute(css(".ghost-piece"), "transform")
  grid.all_cells.first_where(cell => iso.middle(cell).translate() == place)
    else panic("the ghost is on no cell")
}

test "a lamp, a placard or a spectacle has one ghost under the pointer, except where it stands" {
  (tool, drawing) = each(("Lamp", ".lamp"), ("Placard", ".placard"), ("Gnome", ".gnome"))
  tab = open_bare_line(:night)
  tab.click(tool)
  point(tab, 6, 8)
  expect ghost(tab) == at(6, 8) and tab.count(css(".ghost-piece {drawing}")) == 1
  tab.pointer_down()
  tab.pointer_up()
  expect ghost(tab) is none
  point(tab, 6, 5)
  expect ghost(tab) == at(6, 5) and tab.count(css(".ghost-piece {drawing}")) == 1
}

test "a hedge has no ghost" {
  tab = open_bare_line(:night)
  tab.click("Hedge")
  point(tab, 6, 8)
  expect tab.count(css(".cursor")) == 1 and ghost(tab) is none
}

test "a lamp or a placard that's dragged beyond the fence stays on the last cell that it was over" {
  tab = open_bare_line(:night)
  for (tool, y) in [("Lamp", 7), ("Placard", 8)] {
    tab.click(tool)
    point(tab, 11, y)
    tab.pointer_down()
    point(tab, 13, y)
    beyond = iso.middle(at(13, y)).moved(2.0, 0.0)
    tab.point_at(css("#park"), beyond.screen_x(), beyond.screen_y())
    expect tab.count(css(".cursor")) == 0
    tab.pointer_up()
  }

  pieces = saved_park(tab, :green, :night).pieces
  expect pieces.get(at(13, 7)) == :post(:lamp) and pieces.get(at(13, 8)) == :post(:placard)
  expect coins(tab) == "216"
}
