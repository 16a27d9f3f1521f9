// The cursor, and the hand that's drawing a stroke, which is a pointer or the keys. presses.stet
// decides whether a press may draw one.
import ./rules/grid { Cell, Direction }
import ./rules/park { Piece }
import ./rules/tools { Tool }
import ./scene/diorama
import ./scene/iso
import ./state/workshop

// The cell that the pointer is over, or that the arrow keys have moved to.
pub var cursor: Cell? = none

pub type Hand = pointer(id: Int) | keys

// Only the hand that began a stroke can carry it on.
var last_hand = Hand.keys
pub live drawing = if workshop.is_drawing { some(@last_hand) } else { none }

// How far above the ground the pointer is taken to be. It stays the same all through a stroke.
var aim_height = 0.0

pub fn take_hold(hand: Hand, cell: Cell) {
  if workshop.is_drawing { return }
  @last_hand = hand
  workshop.begin_stroke(cell)
}

pub fn let_go(hand: Hand) {
  if @drawing == hand { workshop.end_stroke() }
}

pub fn hide_cursor() { @cursor = none }

// The event has to be measured from the picture.
pub fn point_at(event: PointerEvent) {
  if not workshop.is_drawing { @aim_height = aim(event) }
  @cursor = cell_of(event, @aim_height)
}

// The cell that the pointer is over, at this height above the ground.
fn cell_of(event: PointerEvent, height: F64) -> Cell? {
  scale = iso.width / event.width
  iso.cell_under(event.x * scale, event.y * scale + height)
}

// People aim at a hedge or a bridge itself, and not at the ground that it hides.
fn aim(event: PointerEvent) -> F64 {
  for height in [30.0, 20.0, 10.0] {
    cell = cell_of(event, height) else continue
    piece = workshop.line.park.pieces.get(cell) else continue
    if is_aimed_at(workshop.tool, piece) and height <= diorama.height_of(piece) { return height }
  }

  0.0
}

table is_aimed_at(tool: Tool, piece: Piece) -> Bool {
  :erase | _             => true
  :look  | :paving(_, _) => true
  _      | _             => false
}

table arrow(key: Str) -> Direction? {
  "ArrowRight" => :east
  "ArrowDown"  => :south
  "ArrowLeft"  => :west
  "ArrowUp"    => :north
  else         => none
}

// A drag lasts for as long as Shift is held and only the arrows are pressed.
pub fn press_key(event: KeyEvent, can_begin_stroke: Bool) {
  if @drawing is some(:pointer(_)) or event.key == "Shift" { return }
  if event.key == "Escape" { return workshop.cancel_stroke() }
  if not event.shift or arrow(event.key) is none { let_go(:keys) }

  here = @cursor else workshop.line.end().cell
  if arrow(event.key) is some(direction) {
    next = here.step(direction) else here
    @cursor = next
    if event.shift and can_begin_stroke { take_hold(:keys, here) }
    workshop.drag_to(next)
  } else if event.key is ("Enter" | " ") {
    @cursor = here
    if can_begin_stroke { take_hold(:keys, here) }
    let_go(:keys)
  } else {
    return
  }

  event.prevent_default()
  event.stop_propagation()
}
