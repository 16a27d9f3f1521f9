// The frame round the picture, and the pinch that zooms it whichever tool is in hand.
import browser
import page
import extra/gestures
import extra/zoomable { Zoomable }
import extra/zoomable/zoom { Extent, Zoom }
import ./scene/iso
import ./state/workshop

const most_zoom = 3.0

var shown = Zoom()
var fingers = gestures.Pointers.new()

// Where a pinch has put the picture. It lasts from when a second finger lands until all have
// lifted.
var pinched: Zoom? = none

pub live is_pinching = @pinched is not none

// While a tool is building, the picture keeps its presses from Zoomable, which would pan. So then a
// pinch is followed here.
pub view Frame(is_building: Bool, children: view()) {
  <Zoomable
    label="The park"
    zoom={edit @shown}
    most={most_zoom}
    fills={true}
    on.pointermove={move(event, is_building)}
  >
    children()
  </Zoomable>
}

// This has to hear every press on the picture, and on the buttons that lie over it.
pub fn land(event: PointerEvent) {
  if not event.touch { return }

  // A finger on a button that's taken away can lift unheard, so each first finger starts afresh.
  if browser.event_of(event.handle)?.as<browser.PointerEvent>()?.is_primary == true {
    @fingers = gestures.Pointers.new()
  }

  @fingers.press(in_frame(event))
  @pinched = if @fingers.count() > 1 { @shown } else { none }
  if @is_pinching { workshop.cancel_stroke() }
}

pub fn lift(event: PointerEvent) {
  @fingers.cancel(event)
  if @fingers.count() == 0 { @pinched = none }
}

fn move(event: PointerEvent, is_building: Bool) {
  motion = @fingers.move(event) else return
  if is_building and edit @pinched is some(pinched) {
    fit = min(event.width / iso.width, event.height / iso.height)
    (across, down) = (Extent(event.width, iso.width * fit), Extent(event.height, iso.height * fit))
    pinched.follow(motion, across, down, most_zoom)

    // This overrides Zoomable, which may have seen one of the fingers.
    @shown = pinched
  }
}

// An event is measured from its handler's element, and the picture moves as it zooms.
fn in_frame(event: PointerEvent) -> PointerEvent {
  corner = page.rect(".stage") else panic("the frame fills the stage")
  PointerEvent { ..event, x: event.client_x - corner.x, y: event.client_y - corner.y }
}
