import random
import test_tabs { BoundingBox, BrowserTab, css, open_tab, wait }
import ./page_helpers {
  coins, draw, link_from, open_bare_line, open_phone, open_with, play_day, point, saved_park, slide,
  text_of, touch,
}
import ./panels/toolbox
import ./rules/grid
import ./rules/helpers { at, bare_line, bare_park, crosswise, stroke_of, switchbacks, winner }
import ./rules/sketch
import ./rules/tools { Stroke, Tool }
import ./rules/trail_helpers { cells_of }
import ./rules/venue { Venue }

with test_tabs

test "one drag from the gate to the platform makes a line, which is there after a reload" {
  tab = open_with("")
  expect tab.is_visible("From here") and tab.is_visible("To here")
  draw(tab, "Path", bare_line)
  expect text_of(tab, ".line-state") == "One line, 19 steps long." and coins(tab) == "223"
  expect tab.count(css(".marker")) == 0
  tab.reload()
  expect text_of(tab, ".line-state") == "One line, 19 steps long." and coins(tab) == "223"
}

test "a loop is left loose until a bridge goes on the crossing" {
  tab = open_with("")
  draw(tab, "Path", [at(2, 10), at(2, 5), at(8, 5), at(8, 7), at(6, 7), at(6, 1), at(11, 1)])
  expect text_of(tab, ".line-state").starts_with("One line, 19 steps long. It leaves out 7 loose")
  expect tab.count(css(".spare")) == 7
  draw(tab, "Bridge", [at(6, 5)])
  expect text_of(tab, ".line-state") == "One line, 27 steps long."
}

test "a whole drag is undone and redone as one step, and so is clearing the plot" {
  tab = open_tab("/")
  expect tab.is_disabled("Undo")
  draw(tab, "Hedge", [at(4, 10), at(9, 10)])
  tab.click("Clear the plot")
  expect coins(tab) == "240"
  tab.click("Undo")
  expect coins(tab) == "142"
  tab.click("Undo")
  expect coins(tab) == "148" and tab.is_disabled("Undo")
  tab.click("Redo")
  expect tab.count(css(".hedge")) == 10
}

test "what can't be built is explained, and costs nothing" {
  tab = open_tab("/")
  draw(tab, "Path", [at(1, 2)])
  expect tab.is_visible("Only a bridge can go on water.") and tab.is_disabled("Undo")
  for x, name in ["Volcano", "Dragon", "Octopus", "Juggler", "Balloons"] {
    draw(tab, name, [at(x + 4, 10)])
  }

  draw(tab, "Tunnel", [at(4, 0), at(10, 0)])
  expect tab.is_visible("You're 4 coins short. Erasing gives a full refund.") and coins(tab) == "0"
}

test "a touch that's interrupted builds nothing" {
  tab = open_with("")
  touch(tab, 4, 8)
  slide(tab, 7, 8)
  expect coins(tab) == "236"
  tab.cancel_touch()
  expect coins(tab) == "240" and tab.is_disabled("Undo")
}

test "a pinch zooms with Path in hand and builds nothing, and then one finger builds as usual" {
  tab = open_phone(390, 844)
  before = tab.bounding_box(css("#park"))
  touch(tab, 6, 7)
  touch(tab, 8, 5, finger: 2)
  slide(tab, 3, 8)
  slide(tab, 11, 4, finger: 2)
  tab.finger_up()
  tab.finger_up(finger: 2)
  expect coins(tab) == "148" and tab.is_disabled("Undo")
  expect text_of(tab, ".line-state") == "One line, 39 steps long."
  expect tab.bounding_box(css("#park")).width > 2.0 * before.width

  touch(tab, 5, 5)
  slide(tab, 5, 4)
  tab.finger_up()
  expect [at(5, 5), at(5, 4)].all(cell => saved_park(tab, :green).paving(cell) == :path)
  expect coins(tab) == "146"
}

// Two fingers land, wander and lift, and then one comes back while the other is still down. Gives
// where the picture ends up.
fn pinch_at_random(tab: BrowserTab, seed: Int) -> BoundingBox {
  var rng = random.new(seed)

  // The sky above and below the drawing is part of the picture too.
  frame = css(".stage")
  places = [(150.0, 140.0), (230.0, 170.0), (120.0, 290.0), (200.0, 100.0)]
  for finger, (x, y) in rng.sample(places, 2) { tab.finger_down(frame, x, y, finger: finger + 1) }
  for _ in 0..4 {
    finger = rng.between(1, 2)
    x = if finger == 1 { 20.0 + 100.0 * rng.float() } else { 250.0 + 100.0 * rng.float() }
    tab.finger_move(frame, x, 60.0 + 180.0 * rng.float(), finger: finger)
  }

  first = rng.between(1, 2)
  tab.finger_up(finger: first)
  tab.finger_move(frame, 200.0, 200.0, finger: 3 - first)
  tab.finger_down(frame, 150.0, 120.0, finger: first)
  tab.finger_up(finger: 3 - first)
  tab.finger_move(frame, 170.0, 150.0, finger: first)
  tab.finger_up(finger: first)
  tab.bounding_box(css("#park"))
}

test "any pinch with any tool moves the picture as it does with Look, and changes nothing" {
  set_time_limit(2m)
  tab = open_phone(390, 844)
  for seed, tool in ["Path", "Hedge", "Tunnel", "Bridge", "Erase", "Placard", "Gnome", "Dragon"] {
    [wanted, found] = ["Look", tool].map(name => {
      tab.reload()
      tab.tap(name)
      pinch_at_random(tab, seed)
    }) else panic("there are two")

    expect saved_park(tab, :green) == Venue.green.starter() and tab.is_disabled("Undo")
    expect wanted.width > 400.0
    expect [found.x - wanted.x, found.y - wanted.y, found.width - wanted.width].all(
      gap => gap.abs() < 1.0
    )
  }
}

test "a second finger drops the first one's stroke, even if it lands on a button" {
  tab = open_with("")
  touch(tab, 4, 8)
  slide(tab, 7, 8)
  expect coins(tab) == "236"
  if each(false, true) {
    touch(tab, 10, 3, finger: 2)
  } else {
    tab.finger_down("Zoom in", 5.0, 5.0, finger: 2)
  }

  expect coins(tab) == "240"
  tab.finger_up(finger: 2)
  slide(tab, 9, 8)
  tab.finger_up()
  expect coins(tab) == "240" and tab.is_disabled("Undo")
}

test "the keyboard can lay a line, starting from its loose end" {
  tab = open_with("")
  for _ in 0..5 { tab.press_in(css("#park"), "shift+up") }
  for _ in 0..9 { tab.press("shift+right") }
  for _ in 0..4 { tab.press("shift+up") }
  expect text_of(tab, ".line-state") == "One line, 19 steps long."
  tab.click("Gnome")
  tab.press_in(css("#park"), "left")
  tab.press("enter")
  expect coins(tab) == "215"
}

test "building lands in the right cell when zoomed in, and a double click doesn't zoom" {
  tab = open_with("")
  tab.click("Hedge")
  before = tab.bounding_box(css("#park"))
  point(tab, 6, 5)
  tab.double_click(css("#park"))
  wait(1s)
  expect tab.bounding_box(css("#park")) == before
  tab.click("Zoom in")
  wait(1s)
  expect tab.bounding_box(css("#park")).width > before.width * 1.5
  draw(tab, "Erase", [at(6, 5)])
  expect coins(tab) == "240"
}

test "another tab's work shows, and Undo can't wipe it out" {
  (first, second) = (open_tab("/"), open_tab("/"))
  draw(first, "Hedge", [at(4, 10)])
  draw(second, "Hedge", [at(6, 10)])
  expect coins(first) == "146" and first.is_disabled("Undo")
}

test "building goes on when nothing can be saved" {
  tab = open_tab("/")
  tab.set_storage_full(true)
  draw(tab, "Hedge", [at(4, 10)])
  draw(tab, "Hedge", [at(6, 10)])
  expect coins(tab) == "146"
}

test "the eraser takes the hedge that it's on, and not the path behind" {
  tab = open_with("\n\n\n\n....++\n....+#")
  tab.click("Erase")

  // The hedge's foot is at (446, 292), and this is on its top.
  tab.point_at(css("#park"), 446.0, 264.0)
  tab.pointer_down()
  tab.point_at(css("#park"), 447.0, 263.0)
  tab.pointer_up()
  expect tab.count(css(".hedge")) == 0 and tab.count(css(".spare")) == 3
}

test "opening the park partway through a drag leaves the drag out" {
  tab = open_tab("/")
  tab.click("Hedge")
  point(tab, 6, 10)
  tab.pointer_down()
  tab.press("o")
  point(tab, 8, 10)
  tab.pointer_up()
  expect tab.is_visible("Back to building") and tab.count(css(".hedge")) == 4
  tab.click("Back to building")
  expect coins(tab) == "148"
}

// Moves from the platform to this cell, and then holds Shift for these arrows.
fn begin_key_drag(tab: BrowserTab, start: Cell, arrows: [Str]) {
  tab.focus(css("#park"))
  for _ in 0..(start.x - 11).abs() {
    tab.press(if start.x < 11 { "left" } else { "right" })
  }

  for _ in 0..(start.y - 1).abs() {
    tab.press(if start.y < 1 { "up" } else { "down" })
  }

  tab.key_down("shift")
  for arrow in arrows { tab.press(arrow) }
}

test "a spectacle that's carried across the line with Shift doesn't knock it down" {
  tab = open_bare_line()
  tab.click("Gnome")
  begin_key_drag(tab, at(10, 3), ["right", "right"])
  tab.key_up("shift")
  expect text_of(tab, ".line-state") == "One line, 19 steps long." and coins(tab) == "215"
}

test "a tunnel that's erased with Shift comes down to path, and no further" {
  tab = open_with(sketch.write(bare_park()).replace(">", "e"))
  tab.click("Erase")
  begin_key_drag(tab, at(9, 5), ["left", "left", "left"])
  tab.key_up("shift")
  expect text_of(tab, ".line-state") == "One line, 19 steps long."
  expect tab.count(css(".tunnel")) == 5
}

table arrow_for(way: Direction) -> Str {
  :east  => "right"
  :south => "down"
  :west  => "left"
  :north => "up"
}

test "a drag with the keys builds what the pointer's stroke does, and is undone as one step" {
  tool = each(toolbox.basics + [Tool.spectacle(:gnome), :spectacle(:fountain)])
  var rng = random.new(each(0..5))
  start = grid.all_cells[rng.below(grid.all_cells.size)]
  ways = List.filled_by(8, _ => Direction.all[rng.below(4)])
  tab = open_with(winner(:green))
  tab.click(toolbox.title(tool))
  begin_key_drag(tab, start, ways.map(way => arrow_for(way)))
  tab.key_up("shift")

  var stroke = Stroke(tool, start), here = start
  for way in ways {
    here = here.step(way) else here
    stroke.drag_to(here)
  }

  before = sketch.build(Venue.green.plot(), winner(:green))
  expect saved_park(tab, :green) == stroke.applied_to(before).0
  tab.press("ctrl+z")
  expect saved_park(tab, :green) == before and tab.is_disabled("Undo")
}

test "a drag with the keys is kept when the focus leaves or another key comes, but not on Escape" {
  tab = open_bare_line()
  begin_key_drag(tab, at(4, 8), ["right", "right"])
  tab.focus("Share")
  expect saved_park(tab, :green).pieces.size == 17 + 3
  tab.press_in(css("#park"), "right")
  tab.press("ctrl+z")
  expect saved_park(tab, :green).pieces.size == 17 + 4
  tab.press("right")
  expect coins(tab) == "218"
  tab.press("escape")
  tab.key_up("shift")
  expect coins(tab) == "219"
}

test "the pointer doesn't drag the keys' path away" {
  tab = open_bare_line()
  begin_key_drag(tab, at(4, 8), ["right"])
  point(tab, 10, 3)
  tab.pointer_down()
  tab.pointer_up()
  tab.hover("Share")
  tab.press("right")
  tab.key_up("shift")
  expect coins(tab) == "220"
}

test "a misread loop is drawn again for nothing, and stays right after a reload" {
  tab = open_with("")
  draw(tab, "Bridge", [at(2, 9)])
  draw(tab, "Path", [at(2, 10), at(2, 7), at(4, 7), at(4, 9)])
  draw(tab, "Path", [at(11, 1), at(11, 5), at(1, 5), at(1, 9), at(4, 9)])
  expect coins(tab) == "210"
  wanted = [at(2, 10), at(2, 7), at(4, 7), at(4, 9), at(1, 9), at(1, 5), at(11, 5), at(11, 1)]
  draw(tab, "Path", wanted)
  tab.reload()
  expect text_of(tab, ".line-state") == "One line, 29 steps long." and coins(tab) == "210"
  expect cells_of(saved_park(tab, :green)) == stroke_of(:pave(:path), wanted).trail
}

test "one Undo brings back the route that a whole drag replaced" {
  tab = open_with("")
  draw(tab, "Path", switchbacks)
  draw(tab, "Path", crosswise)
  expect cells_of(saved_park(tab, :green)) == stroke_of(:pave(:path), crosswise).trail
  expect text_of(tab, ".line-state") == "One line, 31 steps long." and coins(tab) == "211"
  tab.click("Undo")
  expect cells_of(saved_park(tab, :green)) == stroke_of(:pave(:path), switchbacks).trail
}

test "roofing the pen keeps the line, in a reload and a link too, and is one step to undo" {
  tab = open_tab("/")
  if each(false, true) {
    tab.click("Tunnel")
    begin_key_drag(tab, at(8, 3), ["up", "up"])
    tab.key_up("shift")
  } else {
    draw(tab, "Tunnel", [at(8, 3), at(8, 1)])
  }

  roofed = saved_park(tab, :green)
  expect cells_of(roofed) == cells_of(Venue.green.starter()) and coins(tab) == "139"
  tab.click("Undo")
  expect saved_park(tab, :green) == Venue.green.starter() and coins(tab) == "148"
  tab.click("Redo")
  tab.reload()
  expect text_of(tab, ".line-state") == "One line, 39 steps long." and coins(tab) == "139"

  friend = open_tab(link_from(tab), browser: "friend")
  friend.click("Load it")
  expect saved_park(friend, :green) == roofed
  play_day(friend)
  expect text_of(friend, ".scores dd") == "49 | 60 | 6 of 24"
}

test "a piece that would reroute the line is refused with a message, and isn't a step to undo" {
  tab = open_with("")
  draw(tab, "Bridge", [at(5, 7)])
  draw(tab, "Path", [
    at(2, 10), at(2, 7), at(7, 7), at(7, 9), at(5, 9), at(5, 5), at(11, 5), at(11, 1),
  ])
  draw(tab, "Bridge", [at(4, 7)])
  message = "A piece was left out, since it would reroute the line."
  expect coins(tab) == "208" and not tab.is_visible(message)

  (tool, cell) = each(("Bridge", at(5, 8)), ("Tunnel", at(5, 7)))
  draw(tab, tool, [cell])
  expect tab.is_visible(message)
  expect text_of(tab, ".line-state") == "One line, 27 steps long." and coins(tab) == "208"
  tab.click("Undo")
  expect coins(tab) == "212"
}

test "a lamp that's refused is explained, costs nothing, and isn't a step to undo" {
  tab = open_bare_line(:night)
  draw(tab, "Lamp", [at(6, 7)])
  draw(tab, "Hedge", [at(6, 6)])
  message = "A lamp can only go on empty grass."
  expect not tab.is_visible(message)
  draw(tab, "Lamp", [each(at(6, 5), at(6, 6), at(1, 2), at(2, 10))])
  expect tab.is_visible(message) and coins(tab) == "219"
  draw(tab, "Erase", [at(6, 7)])
  expect coins(tab) == "222"
  for _ in 0..2 { tab.click("Undo") }
  expect coins(tab) == "220"
}

test "a placard that's refused is explained, costs nothing, and isn't a step to undo" {
  tab = open_bare_line()
  draw(tab, "Placard", [at(6, 7)])
  message = "A placard can only go on empty grass."
  expect not tab.is_visible(message)
  draw(tab, "Placard", [each(at(6, 5), at(1, 2), at(2, 10), at(6, 7))])
  expect tab.is_visible(message) and coins(tab) == "219"
  tab.click("Undo")
  expect coins(tab) == "223" and tab.is_disabled("Undo")
}

test "a placard lasts through a reload and a link, and Undo brings back one that was erased" {
  tab = open_bare_line()
  draw(tab, "Placard", [at(6, 7)])
  expect tab.count(css("#park .placard")) == 1 and tab.count(css(".reveal-tag")) == 0
  tab.reload()
  expect coins(tab) == "219" and tab.count(css("#park .placard")) == 1

  friend = open_tab(link_from(tab), browser: "friend")
  friend.click("Load it")
  expect coins(friend) == "219" and saved_park(friend, :green).pieces.get(at(6, 7)) == :placard

  draw(tab, "Erase", [at(6, 7)])
  expect coins(tab) == "223" and tab.count(css("#park .placard")) == 0
  tab.click("Undo")
  expect coins(tab) == "219" and tab.count(css("#park .placard")) == 1
}

test "erasing a loose tile leaves the line as long as it was, after a reload too" {
  tab = open_with("")
  draw(tab, "Path", [
    at(2, 10), at(3, 10), at(3, 9), at(5, 9), at(5, 10), at(6, 10), at(6, 7), at(5, 7), at(5, 6),
    at(4, 6), at(4, 5), at(7, 5), at(7, 4), at(8, 4), at(8, 3), at(10, 3), at(10, 1), at(11, 1),
  ])
  draw(tab, "Path", [
    at(7, 4), at(7, 3), at(6, 3), at(6, 2), at(4, 2), at(4, 3), at(3, 3), at(3, 5), at(2, 5),
    at(2, 8), at(4, 8), at(4, 6),
  ])
  expect text_of(tab, ".line-state").starts_with("One line, 39 steps long. It leaves out 2 loose")
  before = cells_of(saved_park(tab, :green))
  draw(tab, "Erase", [at(6, 5)])
  tab.reload()
  expect text_of(tab, ".line-state").starts_with("One line, 39 steps long. It leaves out 1 loose")
  expect coins(tab) == "202" and cells_of(saved_park(tab, :green)) == before
}

test "an Erase that can't keep the line is refused with a message, and isn't a step to undo" {
  tab = open_with("\n.......+\n.....v<^..>^\n.....>>^>>^\n..>>>>^\n..^\n..^\n>>^\n^<<\n..^")
  message = "Nothing was erased, since it would shorten the line."
  (state, left) = (text_of(tab, ".line-state"), coins(tab))
  expect not tab.is_visible(message)
  draw(tab, "Erase", [at(7, 1)])
  expect tab.is_visible(message) and tab.is_disabled("Undo")
  expect text_of(tab, ".line-state") == state and coins(tab) == left
}
