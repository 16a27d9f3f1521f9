// Sending a park to a friend, as a link.
import browser
import codec
import icons { Icon }
import router
import widgets/dialog
import widgets/toasts
import ../rules/park { Park, Time }
import ../rules/sketch
import ../rules/venue { Venue }
import ../state/opening
import ../state/workshop

pub view ShareButton() {
  <button class="ghost" on.click={copy_link()}>
    <Icon name={icons.link}/><span>"Share"</span>
  </button>
}

action copy_link() {
  skip if running

  address = window.location.origin + window.location.pathname
  drawing = codec.base64_url(sketch.write(workshop.line.park))

  // The time comes before the park, so that cutting a link short can't turn night into day.
  time = if workshop.is_night { "&time=night" } else { "" }
  if await Clipboard.write("{address}?venue={workshop.current.name}{time}&park={drawing}") {
    toasts.show("A link to this park has been copied.", kind: :success)
  } else {
    toasts.show("This browser wouldn't copy the link.", kind: :error)
  }
}

fn read_link(name: Str, time: Str, encoded: Str) -> (Venue, Park)? {
  place = try Venue.from_name(name)
  bytes = try codec.from_base64_exact(encoded, codec.base64_url_safe)
  park = sketch.build(place.plot(try Time.from_name(time)), try bytes.utf8())

  // A link that was cut short would otherwise pass for part of a park.
  if sketch.write(park) == bytes.utf8() { (place, park) } else { none }
}

// Asks about the park in the page's address, if there is one.
pub view LinkedPark() {
  task offer {
    encoded = router.query("park") else return
    linked = read_link(router.query("venue") else "", router.query("time") else "day", encoded)
    router.replace("?")
    (place, park) =
      linked else return toasts.show("That link is damaged, and has no park in it.", kind: :error)
    detail = "It will replace your {park.plot.time.name} park at {place.title}. Undo brings yours back, until you leave."
    if await dialog.confirm(
      "Load the park from this link?",
      detail: detail,
      accept: "Load it",
      decline: "Keep mine",
    ) {
      opening.go_to(place, park.plot.time)
      workshop.replace_park(park)
    }
  }

  <dialog.ConfirmDialog/>
}
