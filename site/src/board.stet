// The picture of the park, and the pointer and keys that build on it.
import extra/gestures
import ./crowd
import ./frame { Frame }
import ./rules/grid { Cell, Direction }
import ./rules/park { Piece }
import ./rules/tools { Tool }
import ./scene/diorama { Diorama }
import ./scene/iso
import ./scene/scenery
import ./scene/sightlines
import ./scene/spectacles
import ./state/opening
import ./state/workshop

// The cell that the pointer is over, or that the arrow keys have moved to.
var cursor: Cell? = none

type Hand = pointer(id: Int) | keys

// Only the hand that began a stroke can carry it on.
var last_hand = Hand.keys
live drawing_hand = if workshop.is_drawing { some(@last_hand) } else { none }

// The pointers that are down on the picture.
var pointers = gestures.Pointers.new()

// How far above the ground the pointer is taken to be. It stays the same all through a stroke.
var aim_height = 0.0

live is_building = workshop.tool != :look and not opening.is_open

// The last whole day's stripe and crowd mark are put away while another day runs.
live shows_last_day = opening.is_over or not opening.is_open
live moods = if @shows_last_day { opening.last_moods } else { Map() }

// The spot whose view is shown. Where the line crosses itself, that's the one on the bridge.
live eye = if opening.is_open {
  crowd.eye
} else if workshop.tool == :look {
  workshop.line.spots.filter(spot => spot.cell == @cursor).min_by(spot => spot.level != :deck)
} else {
  none
}

pub view Board() {
  <Frame is_building={@is_building}>
    <svg
      id="park"
      class.building={@is_building}
      viewBox="0 0 {iso.width} {iso.height}"
      role="application"
      aria-label="Park plan. The arrows move, Enter builds, and Shift with an arrow drags."
      tabindex="0"
      on.pointerdown={press(event)}
      on.pointermove={move(event)}
      on.pointerup={lift(event)}
      on.pointercancel={interrupt(event)}
      on.pointerleave={if not event.touch and @drawing_hand != :keys { @cursor = none }}
      on.keydown={press_key(event)}
      on.keyup={if event.key == "Shift" { let_go(:keys) }}
      on.focusout={let_go(:keys)}
    >
      if opening.is_open { <crowd.Margins/> }
      // Only the guests take a press, so a rope or a shadow in front of one can't get in the way.
      <g pointer-events="none">
        <Diorama line={crowd.line} moods={@moods}>
          view overlay() { <GroundMarks/> }
          view ride(cell) { <crowd.Ride cell={cell}/> }
          view guests(layer) { <crowd.Layer layer={layer}/> }
        </Diorama>
        <Labels/>
      </g>
      if opening.is_open { <crowd.Flashback/> } else { <BuildingAids/> }
    </svg>
  </Frame>
}

view GroundMarks() {
  if @eye is some(eye) { <sightlines.Shade park={crowd.line.park} eye={eye}/> }
  if not opening.is_open { <RevealLines from_bridges={false}/> }
}

// Those that start on a bridge are drawn over the scenery, or its deck would hide their start.
view RevealLines(from_bridges: Bool) {
  for it in workshop.reveals {
    position = it.surprise?.beat else continue
    if (workshop.line.spots[position].level == :deck) == from_bridges {
      <sightlines.RevealLine line={workshop.line} it={it}/>
    }
  }
}

view Labels() {
  if not opening.is_open {
    <RevealLines from_bridges={true}/>
    for it in workshop.reveals { <sightlines.RevealTag it={it}/> }
  }
  if @shows_last_day and opening.last_crowd is some(worst) {
    <sightlines.CrowdMark line={crowd.line} worst={worst}/>
  }
}

view BuildingAids() {
  cell = @cursor else return

  <rect
    class="cursor"
    transform={iso.flat}
    x={F64(cell.x) - 0.5}
    y={F64(cell.y) - 0.5}
    width="1"
    height="1"
    rx="0.12"
  />
  if workshop.tool is :spectacle(spectacle) and workshop.line.park.find(spectacle) != cell {
    <g class="ghost-piece" transform={iso.middle(cell).translate()}>
      <spectacles.Drawing spectacle={spectacle}/>
    </g>
  }
  if workshop.tool == :lamp and workshop.line.park.pieces.get(cell) != :lamp {
    <g class="ghost-piece" transform={iso.middle(cell).translate()}><scenery.Lamp/></g>
  }
  if workshop.tool == :placard and workshop.line.park.pieces.get(cell) != :placard {
    <g class="ghost-piece" transform={iso.middle(cell).translate()}><scenery.Placard/></g>
  }
}

// The cell that the pointer is over, at this height above the ground.
fn cell_of(event: PointerEvent, height: F64) -> Cell? {
  scale = iso.width / event.width
  iso.cell_under(event.x * scale, event.y * scale + height)
}

// People aim at a hedge or a bridge itself, and not at the ground that it hides.
fn aim(event: PointerEvent) -> F64 {
  for height in [30.0, 20.0, 10.0] {
    cell = cell_of(event, height) else continue
    piece = workshop.line.park.pieces.get(cell) else continue
    if is_aimed_at(workshop.tool, piece) and height <= diorama.height_of(piece) { return height }
  }

  0.0
}

table is_aimed_at(tool: Tool, piece: Piece) -> Bool {
  :erase | _             => true
  :look  | :paving(_, _) => true
  _      | _             => false
}

fn press(event: PointerEvent) {
  if event.button != 0 { return }
  @pointers.press(event)

  // Otherwise the frame would take the drag, and pan.
  if @is_building {
    event.stop_propagation()
    frame.land(event)
  }

  if workshop.is_drawing { return }
  point_at(event)
  if @cursor is some(cell) { take_hold(:pointer(event.id), cell) }
}

fn take_hold(hand: Hand, cell: Cell) {
  if not @is_building or workshop.is_drawing or frame.is_pinching { return }
  @last_hand = hand
  workshop.begin_stroke(cell)
}

fn let_go(hand: Hand) {
  if @drawing_hand == hand { workshop.end_stroke() }
}

fn lift(event: PointerEvent) {
  crowd.release(@pointers.lift(event))
  let_go(:pointer(event.id))
}

fn interrupt(event: PointerEvent) {
  @pointers.cancel(event)
  crowd.release(false)
  workshop.cancel_stroke()
}

fn move(event: PointerEvent) {
  _ = @pointers.move(event)
  if workshop.is_drawing and @drawing_hand != :pointer(event.id) { return }
  point_at(event)
  if @cursor is some(cell) { workshop.drag_to(cell) }
}

fn point_at(event: PointerEvent) {
  if not workshop.is_drawing { @aim_height = aim(event) }
  @cursor = if @is_building and frame.is_pinching { none } else { cell_of(event, @aim_height) }
}

table arrow(key: Str) -> Direction? {
  "ArrowRight" => :east
  "ArrowDown"  => :south
  "ArrowLeft"  => :west
  "ArrowUp"    => :north
  else         => none
}

// A drag lasts for as long as Shift is held and only the arrows are pressed.
fn press_key(event: KeyEvent) {
  if @drawing_hand is some(:pointer(_)) or event.key == "Shift" { return }
  if event.key == "Escape" { return workshop.cancel_stroke() }
  if not event.shift or arrow(event.key) is none { let_go(:keys) }

  here = @cursor else workshop.line.end().cell
  if arrow(event.key) is some(direction) {
    next = here.step(direction) else here
    @cursor = next
    if event.shift { take_hold(:keys, here) }
    workshop.drag_to(next)
  } else if event.key is ("Enter" | " ") {
    @cursor = here
    take_hold(:keys, here)
    let_go(:keys)
  } else {
    return
  }

  event.prevent_default()
  event.stop_propagation()
}
