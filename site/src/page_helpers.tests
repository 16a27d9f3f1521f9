import json { Json }
import test_tabs { BrowserTab, css, open_blank_tab }
import ./rules/grid { Cell }
import ./rules/helpers { at, bare_park }
import ./rules/park { Park, Time }
import ./rules/sketch
import ./rules/venue { Venue }
import ./scene/iso

// Opens the page at a venue, with this sketch saved for it. Teacup Green's gate is at (2, 10), and
// its platform is at (11, 1).
pub fn open_with(
  drawing: Str,
  place: Venue = :green,
  time: Time = :day,
  has_touch: Bool = false,
) -> BrowserTab {
  tab = open_blank_tab()
  if has_touch { tab.add_touch_screen() }
  var sketches = Map<Text, Text>()
  sketches[key_for(place, time)] = drawing
  tab.store(:local, "parks", json.fill(`{"sketches": ?}`, sketches))
  tab.store(:local, "venue", json.encode(place.name))
  if time == :night { tab.store(:local, "time", json.encode(time.name)) }
  tab.visit("/")
  tab
}

pub fn open_bare_line(time: Time = :day) -> BrowserTab {
  open_with(sketch.write(bare_park(time)), time: time)
}

// The first park, on a touch screen of this size.
pub fn open_phone(width: Int, height: Int) -> BrowserTab {
  tab = open_blank_tab()
  tab.add_touch_screen()
  tab.resize(width, height)
  tab.visit("/")
  tab
}

pub fn open_night(park: Park, place: Venue = :green) -> BrowserTab {
  open_with(sketch.write(park), place, :night)
}

// A day's key is the one that was used before there were nights.
fn key_for(place: Venue, time: Time) -> Text {
  if time == :day { "{place.name}" } else { "{place.name}-night" }
}

data Parks { sketches: Map<Text, Text> }
Parks is Json

// The park that a reload would show at this venue.
pub fn saved_park(tab: BrowserTab, place: Venue, time: Time = :day) -> Park {
  parks = json.decode<Parks>(tab.stored(:local, "parks") else return place.starter(time))
  sketch.build(
    place.plot(time),
    parks.sketches.get(key_for(place, time)) else return place.starter(time),
  )
}

pub fn go_to(tab: BrowserTab, place: Venue) { tab.click(css("[role=tab]", showing: place.title)) }

// Presses Share, and gives the address that was copied.
pub fn link_from(tab: BrowserTab) -> Text {
  tab.click("Share")
  expect tab.is_visible("A link to this park has been copied.")
  link = tab.copied() else panic("nothing was copied")
  expect link.starts_with("http")
  "/?{link.cut('?').1 else ""}"
}

pub fn point(tab: BrowserTab, x: Int, y: Int) {
  middle = iso.middle(at(x, y))
  tab.point_at(css("#park"), middle.screen_x(), middle.screen_y())
}

pub fn touch(tab: BrowserTab, x: Int, y: Int, finger: Int = 1) {
  middle = iso.middle(at(x, y))
  tab.finger_down(css("#park"), middle.screen_x(), middle.screen_y(), finger: finger)
}

pub fn slide(tab: BrowserTab, x: Int, y: Int, finger: Int = 1) {
  middle = iso.middle(at(x, y))
  tab.finger_move(css("#park"), middle.screen_x(), middle.screen_y(), finger: finger)
}

// Picks a tool, and drags it from corner to corner.
pub fn draw(tab: BrowserTab, tool: Str, corners: [Cell]) {
  tab.click(tool)
  for i, corner in corners {
    point(tab, corner.x, corner.y)
    if i == 0 { tab.pointer_down() }
  }

  tab.pointer_up()
}

// Moves from the platform to this cell, and then holds Shift for these arrows.
pub fn begin_key_drag(tab: BrowserTab, start: Cell, arrows: [Str]) {
  tab.focus(css("#park"))
  for _ in 0..(start.x - 11).abs() {
    tab.press(if start.x < 11 { "left" } else { "right" })
  }

  for _ in 0..(start.y - 1).abs() {
    tab.press(if start.y < 1 { "up" } else { "down" })
  }

  tab.key_down("shift")
  for arrow in arrows { tab.press(arrow) }
}

pub fn text_of(tab: BrowserTab, selector: Str) -> Text { tab.texts(css(selector)).join(" | ") }

pub fn coins(tab: BrowserTab) -> Text { text_of(tab, ".purse strong") }

pub fn open_park(tab: BrowserTab) {
  tab.set_frame_rate(4)
  tab.click("Open the park")
}

pub fn play_day(tab: BrowserTab) {
  open_park(tab)
  tab.click("Skip to closing time")
}
