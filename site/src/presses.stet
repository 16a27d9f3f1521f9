// Follows every press of a finger, a pen or the mouse, and decides what it does. The first of these
// that fits applies:
//
// 1. Two fingers on the stage pinch. That drops any stroke, and lasts until all have lifted.
// 2. With a building tool in hand and the park closed, a press on the picture builds. hand.stet
//    then works out the cells.
// 3. A press on a guest chooses them. The mouse does so at once, and a finger or a pen does when it
//    lifts, if that was a tap.
//
// A press that doesn't build goes on to Zoomable too, which pans if it's dragged. On its way out, a
// press meets `press_guest`, `press_picture`, Zoomable and `land`, in that order.
import browser
import page
import extra/gestures
import extra/zoomable { Zoomable }
import extra/zoomable/zoom { Extent, Zoom }
import ./hand
import ./scene/iso
import ./state/opening
import ./state/workshop

const most_zoom = 3.0

var shown = Zoom()

// The fingers that are down anywhere on the stage, even on its buttons. They tell of a pinch.
var fingers = gestures.Pointers.new()

// The pointers of any kind that are down on the picture itself. They tell a tap from a swipe.
var pointers = gestures.Pointers.new()

// Where a pinch has put the picture, for as long as it lasts.
var pinched: Zoom? = none

// The guest that a finger or a pen has landed on.
var touched: Size? = none

live is_pinching = @pinched is not none
pub live is_building = workshop.tool != :look and not opening.is_open
pub live can_begin_stroke = @is_building and not @is_pinching

// The picture in its frame, with the buttons that lie over its corners.
pub view Stage(corners: view(), picture: view()) {
  <section
    class="stage"
    class.night={workshop.is_night}
    class.dark={workshop.is_night}
    on.pointerdown={land(event)}
    on.pointerup={lift(event)}
    on.pointercancel={lift(event)}
  >
    corners()
    <Zoomable
      label="The park"
      zoom={edit @shown}
      most={most_zoom}
      fills={true}
      on.pointermove={follow_pinch(event)}
    >
      picture()
    </Zoomable>
  </section>
}

// A guest is drawn afresh on moving to another layer, which would lose a click but not a press.
pub fn press_guest(number: Size, event: PointerEvent) {
  if event.touch or event.pen {
    @touched = guest_under(event) else number
  } else {
    opening.choose(number)
  }
}

// A browser may give a touch to any shape that's near it, which in a crowd can be someone else's.
fn guest_under(event: PointerEvent) -> Size? {
  shape = try document.element_from_point(event.client_x, event.client_y)
  number = try shape.closest(".guest")?.get_attribute("data-guest")
  Size.of(try number.to_int())
}

pub fn press_picture(event: PointerEvent) {
  if event.button != 0 { return }
  @pointers.press(event)

  // Zoomable would take the drag, and pan. Stopping the press there keeps it from the stage too, so
  // it's counted here.
  if @is_building {
    event.stop_propagation()
    land(event)
  }

  if workshop.is_drawing { return }
  point_at(event)
  if @can_begin_stroke and hand.cursor is some(cell) { hand.take_hold(:pointer(event.id), cell) }
}

pub fn move_over_picture(event: PointerEvent) {
  _ = @pointers.move(event)
  if workshop.is_drawing and hand.drawing != :pointer(event.id) { return }
  point_at(event)
  if hand.cursor is some(cell) { workshop.drag_to(cell) }
}

fn point_at(event: PointerEvent) {
  if @is_building and @is_pinching { hand.hide_cursor() } else { hand.point_at(event) }
}

pub fn leave_picture(event: PointerEvent) {
  if not event.touch and hand.drawing != :keys { hand.hide_cursor() }
}

pub fn lift_from_picture(event: PointerEvent) {
  was_tap = @pointers.lift(event)
  if @touched.take() is some(number) and was_tap { choose_after_click(number) }
  hand.let_go(:pointer(event.id))
}

pub fn cancel_on_picture(event: PointerEvent) {
  @pointers.cancel(event)
  @touched = none
  workshop.cancel_stroke()
}

// Showing a journey moves the page, and a tap's click goes to whatever is under the finger by then.
// So nothing moves until that click has passed. A long press has none.
action choose_after_click(number: Size) {
  restart if running

  await race(() => await Window.wait_for(["click"]), () => await sleep(300ms))
  if opening.is_open { opening.choose(number) }
}

// This has to hear every press on the stage, once.
fn land(event: PointerEvent) {
  if not event.touch { return }

  // A finger on a button that's taken away can lift unheard, so each first finger starts afresh.
  if browser.event_of(event.handle)?.as<browser.PointerEvent>()?.is_primary == true {
    @fingers = gestures.Pointers.new()
  }

  @fingers.press(measured_from_stage(event))
  @pinched = if @fingers.count() > 1 { @shown } else { none }
  if @is_pinching { workshop.cancel_stroke() }
}

fn lift(event: PointerEvent) {
  @fingers.cancel(event)
  if @fingers.count() == 0 { @pinched = none }
}

// Zoomable never hears of a press that builds, so while a tool is building, the pinch is followed
// here.
fn follow_pinch(event: PointerEvent) {
  motion = @fingers.move(event) else return
  if @is_building and edit @pinched is some(pinched) {
    fit = min(event.width / iso.width, event.height / iso.height)
    (across, down) = (Extent(event.width, iso.width * fit), Extent(event.height, iso.height * fit))
    pinched.follow(motion, across, down, most_zoom)

    // This overrides Zoomable, which may have seen one of the fingers.
    @shown = pinched
  }
}

// An event is measured from its handler's element, and the picture moves as it zooms. Zoomable
// fills the stage, so its events need no such change.
fn measured_from_stage(event: PointerEvent) -> PointerEvent {
  corner = page.rect(".stage") else panic("the stage is always drawn")
  PointerEvent { ..event, x: event.client_x - corner.x, y: event.client_y - corner.y }
}
