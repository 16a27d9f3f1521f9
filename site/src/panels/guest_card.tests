import test_tabs { BrowserTab, css, open_tab, wait }
import ../page_helpers {
  coins, draw, open_bare_line, open_night, open_park, open_with, play_day, saved_park, text_of,
}
import ../rules/helpers { at, first_night, volcano_night, with_placards }
import ../rules/sketch

with test_tabs

// The line starts with a tunnel, and the dragon is hidden until its far end.
const dragon_line = "\n\n" + "...........^\n".repeat(3) + "..>>>>>>>>>^\n..^\n..^\n..^7\n..n#"

fn trace_points(tab: BrowserTab) -> List<Text> {
  (tab.attribute(css(".trace"), "points") else "").split(' ').list().map(point => "{point}")
}

test "clicking a guest in the park shows their graph, and then their review" {
  tab = open_bare_line()
  open_park(tab)
  wait(3250ms)
  tab.click(css("[data-guest='1']"))
  expect text_of(tab, ".guest-card hgroup") == "Otis Aged four, in line"
  expect tab.count(css(".guest-card figure + blockquote")) == 1
  expect text_of(tab, "blockquote p").ends_with("Posted from the line.")

  // He has been through five beats, and the graph starts with his mood at the gate.
  expect trace_points(tab).size == 6
  wait(1s)
  expect trace_points(tab).size == 8
  expect tab.count(css(".shade")) == 1 and tab.count(css(".spotlight")) == 1
}

test "the graph draws each mood at its height, with the ride's for comparison" {
  tab = open_with(dragon_line)
  play_day(tab)
  tab.click("Mabel")

  // Her mood is 500, 501, 498 in the tunnel, and 739 on meeting the dragon. The graph's 0 is at 140
  // and its 1000 at 30, and a beat is 6.8 wide.
  expect trace_points(tab)[..4] == ["22.0,85.0", "28.8,84.9", "35.6,85.2", "42.4,58.7"]
  expect tab.attribute(css("line.ride-mood"), "y1") == "74"
  expect tab.attribute(css("path.tunneled"), "d") == "M 28.8 30 H 35.6 V 140 H 28.8 Z "
  expect tab.attribute(css("path.crowded"), "d") == ""
  expect tab.count(css(".graph .dragon")) == 1 and text_of(tab, ".duration") == "20 s"
  expect text_of(tab, "blockquote .stars") == "★★★★☆"
    and tab.is_visible("A lovely way to get nowhere")
}

test "pointing at the graph relives that moment in the park" {
  tab = open_with(dragon_line)
  play_day(tab)
  tab.click("Mabel")
  tab.point_at(css(".graph"), 42.0, 90.0)
  expect text_of(tab, "figcaption") == "Mood 74. Sees the topiary dragon."

  // That's the middle of cell (2, 8).
  expect tab.attribute(css(".flashback"), "transform") == "translate(230.0 292.0)"
  tab.hover("Back to building")
  expect tab.count(css(".flashback")) == 0

  // From 739, her mood fades by 2 or 3 a step, and gains 15 on each of the last seven as the ride
  // draws near.
  expect text_of(tab, "figcaption").starts_with("Gives the queue 72 and the ride 60.")
}

test "the keyboard can relive a moment, and the next guest starts afresh" {
  tab = open_with(dragon_line)
  play_day(tab)
  tab.click("Mabel")
  tab.type("Moment of the journey", "1")
  expect text_of(tab, "figcaption") == "Mood 50. Sees nothing but the dark."
  tab.click("Otis")
  expect text_of(tab, "figcaption").starts_with("Gives the queue")
}

test "a guest who isn't in the line yet, or never got in, has no graph" {
  tab = open_bare_line()
  open_park(tab)
  tab.click("Abe")
  expect tab.is_visible("Abe hasn't reached the gate yet.") and tab.count(css(".graph")) == 0
  tab.click("Skip to closing time")

  // The line holds 19 and the ride 4, so the 24th guest is the one who has no room.
  expect tab.is_visible("Couldn't even queue") and tab.count(css(".graph")) == 0
}

test "the hearts go to the guests who preferred the queue, and a new day chooses nobody" {
  tab = open_tab("/")
  play_day(tab)
  expect tab.texts(css(".lineup button:has(.heart) span"))
    == ["Mabel", "Otis", "Priya", "Gus", "Tomasz", "Ines"]
  tab.click("Gus")
  expect tab.count(css(".guest-card")) == 1
  tab.click("Back to building")
  open_park(tab)
  expect tab.count(css(".guest-card")) == 0
}

test "the graph shades a crowd of three but not of two, and grows with a long wait" {
  tab = open_bare_line()
  play_day(tab)
  tab.click("Priya")
  expect tab.attribute(css("path.crowded"), "d") == ""
  tab.click("Gus")
  expect tab.attribute(css("path.crowded"), "d")?.starts_with("M 22.0 30 H 28.8 V 140") == true

  // He joins on beat 13, and boards the third ride on beat 61.
  tab.click("Hiro")
  expect text_of(tab, ".duration") == "24 s"
  expect text_of(tab, ".headcount").ends_with("· 1 turned away")
}

test "the graph tells an unlit step from a tunnel, and says what's seen from it" {
  tab = open_night(first_night(3))
  play_day(tab)
  tab.click("Mabel")

  // She never has to stop, so she has a beat for each step.
  beats = ["tunneled", "unlit"].map(
    band => (tab.attribute(css(".graph .{band}"), "d") else "").bytes.count(it => it == 'M')
  )
  expect beats == [2, 29] and text_of(tab, ".legend li").ends_with("Tunnel | Unlit")
  tab.type("Moment of the journey", "2")
  expect text_of(tab, "figcaption").ends_with("Sees nothing but the dark.")
  tab.type("Moment of the journey", "9")
  expect text_of(tab, "figcaption")
    .ends_with("On an unlit step. Sees the gnome, the fountain and the windmill.")
}

test "a night with no tunnel has none on its graphs" {
  tab = open_night(volcano_night())
  play_day(tab)
  tab.click("Hiro")
  expect tab.attribute(css("path.tunneled"), "d") == ""
  expect tab.attribute(css(".graph .unlit"), "d")?.starts_with("M ") == true
}

// Plays the day, and reads Mabel's caption at each of the bare line's steps.
fn captions(tab: BrowserTab) -> List<Text> {
  play_day(tab)
  tab.click("Mabel")
  List.filled_by(19, i => {
    tab.type("Moment of the journey", "{i}")
    text_of(tab, "figcaption")
  })
}

test "the caption tells of a placard at the moment of its lift, and of two just once" {
  (cells, mood) = each(([at(6, 7)][..], 56), ([at(6, 7), at(6, 3)][..], 61))
  said = captions(open_with(sketch.write(with_placards(cells))))
  expect said[8] == "Mood {mood}. Sees nothing much. Cheered by a placard."
  expect said.count(it => it.contains("placard")) == 1
}

test "a fourth placard changes no caption" {
  three = [at(4, 9), at(6, 7), at(9, 3)]
  said = captions(open_with(sketch.write(with_placards(three))))
  expect said.count(it => it.ends_with("Cheered by a placard.")) == 3
  expect captions(open_with(sketch.write(with_placards(three[..] + [at(12, 3)])))) == said
}

test "a placard is copied to the night, and cheers by lamplight" {
  tab = open_bare_line()
  draw(tab, "Placard", [at(6, 7)])
  expect coins(tab) == "219" and tab.count(css(".reveals li")) == 0
  for label in ["Night", "Copy my day park"] { tab.click(label) }
  draw(tab, "Lamp", [at(6, 6)])
  expect coins(tab) == "216"
  expect captions(tab)[8] == "Mood 54. Sees nothing much. Cheered by a placard."
  expect text_of(tab, ".scores dd") == "44 | 60 | 1 of 23"

  tab.click("Back to building")
  draw(tab, "Erase", [at(6, 7)])
  play_day(tab)
  expect text_of(tab, ".scores dd").starts_with("41 |")
  expect saved_park(tab, :green, :day).pieces.values().has(:post(:placard))
}
