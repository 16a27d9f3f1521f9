// The picture of the park, with the marks that help the player read it and build on it.
import ./crowd
import ./hand
import ./presses
import ./scene/diorama { Diorama }
import ./scene/iso
import ./scene/scenery
import ./scene/sightlines
import ./scene/spectacles
import ./state/opening
import ./state/workshop

// The last whole day's stripe and crowd mark are put away while another day runs.
live shows_last_day = opening.is_over or not opening.is_open
live moods = if @shows_last_day { opening.last_moods } else { Map() }

// The spot whose view is shown. Where the line crosses itself, that's the one on the bridge.
live eye = if opening.is_open {
  crowd.eye
} else if workshop.tool == :look {
  workshop.line.spots.filter(spot => spot.cell == hand.cursor).min_by(spot => spot.level != :deck)
} else {
  none
}

pub view Board() {
  <svg
    id="park"
    class.building={presses.is_building}
    viewBox="0 0 {iso.width} {iso.height}"
    role="application"
    aria-label="Park plan. The arrows move, Enter builds, and Shift with an arrow drags."
    tabindex="0"
    on.pointerdown={presses.press_picture(event)}
    on.pointermove={presses.move_over_picture(event)}
    on.pointerup={presses.lift_from_picture(event)}
    on.pointercancel={presses.cancel_on_picture(event)}
    on.pointerleave={presses.leave_picture(event)}
    on.keydown={hand.press_key(event, presses.can_begin_stroke)}
    on.keyup={if event.key == "Shift" { hand.let_go(:keys) }}
    on.focusout={hand.let_go(:keys)}
  >
    if opening.is_open { <crowd.Margins/> }
    // Only the guests take a press, so a rope or a shadow in front of one can't get in the way.
    <g pointer-events="none">
      <Diorama line={crowd.line} moods={@moods}>
        view overlay() { <GroundMarks/> }
        view ride(cell) { <crowd.Ride cell={cell}/> }
        view guests(layer) { <crowd.Layer layer={layer}/> }
      </Diorama>
      <Labels/>
    </g>
    if opening.is_open { <crowd.Flashback/> } else { <BuildingAids/> }
  </svg>
}

view GroundMarks() {
  if @eye is some(eye) { <sightlines.Shade park={crowd.line.park} eye={eye}/> }
  if not opening.is_open { <RevealLines from_bridges={false}/> }
}

// Those that start on a bridge are drawn over the scenery, or its deck would hide their start.
view RevealLines(from_bridges: Bool) {
  for it in workshop.reveals {
    position = it.surprise?.beat else continue
    if (workshop.line.spots[position].level == :deck) == from_bridges {
      <sightlines.RevealLine line={workshop.line} it={it}/>
    }
  }
}

view Labels() {
  if not opening.is_open {
    <RevealLines from_bridges={true}/>
    for it in workshop.reveals { <sightlines.RevealTag it={it}/> }
  }
  if @shows_last_day and opening.last_crowd is some(worst) {
    <sightlines.CrowdMark line={crowd.line} worst={worst}/>
  }
}

view BuildingAids() {
  cell = hand.cursor else return

  <rect
    class="cursor"
    transform={iso.flat}
    x={F64(cell.x) - 0.5}
    y={F64(cell.y) - 0.5}
    width="1"
    height="1"
    rx="0.12"
  />
  if workshop.tool.carried() is some(piece) and workshop.line.park.pieces.get(cell) != piece {
    <g class="ghost-piece" transform={iso.middle(cell).translate()}>
      if piece is :post(post) { <scenery.Post post={post}/> }
      if piece is :spectacle(spectacle) { <spectacles.Drawing spectacle={spectacle}/> }
    </g>
  }
}
