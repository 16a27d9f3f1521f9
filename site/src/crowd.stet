// The guests in the picture of the park.
import ./presses
import ./rules/grid { Cell }
import ./scene/curve
import ./scene/people
import ./scene/rides
import ./scene/staging
import ./state/opening
import ./state/workshop

// An open park keeps the line that it opened with, whatever another tab builds meanwhile.
pub live line = opening.today?.line else workshop.line

live stretches = curve.stretches(@line)
live looks = opening.today?.guests.map(people.look_of) else []
live riders = opening.today?.riders() else []

live figures = if opening.today is some(today) {
  staging.figures(today, @stretches, opening.beat_share)
} else {
  []
}

live ride_progress = if opening.today is some(today) {
  staging.ride_progress(today, opening.beat_share)
} else {
  0.0
}

// The beat of the chosen guest's journey that the park shows the view from.
live chosen_beat = if opening.chosen_guest is some(guest) {
  if opening.scrubbed is some(i) {
    guest.journey.beats.get(i)
  } else if guest.status == :waiting {
    guest.journey.beats.last()
  } else {
    none
  }
} else {
  none
}

pub live eye = if @chosen_beat is some(beat) { some(@line.spots[beat.position]) } else { none }

// The chosen guest as they were at the moment that's being pointed at on their graph.
pub view Flashback() {
  if opening.scrubbed is none { return }

  (guest, beat) = (opening.chosen_guest else return, @chosen_beat else return)
  figure = staging.on_stretch(guest.number, @stretches[beat.position], 0.5)

  <g
    class="flashback"
    transform={figure.at.translate()}
    on.pointerdown={presses.press_guest(guest.number, event)}
  >
    <people.Spotlight/>
    <people.Person look={people.Look { ..people.look_of(guest), mood: beat.mood, reaction: none }}/>
  </g>
}

pub view Layer(layer: Int) {
  live here = @figures.filter(figure => figure.layer == layer)

  for figure in @here {
    <g transform={figure.at.translate()}>
      <Visitor number={figure.number} is_in_tunnel={figure.is_in_tunnel}/>
    </g>
  }
}

pub view Ride(cell: Cell) {
  <rides.Ride venue={workshop.current} cell={cell} progress={@ride_progress}>
    view rider(seat) {
      <Rider seat={seat}>
        view drawing(number) { <Visitor number={number}/> }
      </Rider>
    }
  </rides.Ride>
}

// Puts the drawing of a guest, or of their margin, in this seat if anyone has it.
view Rider(seat: Int, drawing: view(Size)) {
  if @riders.get(seat) is some(number) { <g transform="scale(0.8)">drawing(number)</g> }
}

view Visitor(number: Size, is_in_tunnel: Bool = false) {
  look = @looks.get(number) else return

  <g
    class="guest"
    data-guest={number}
    cursor="pointer"
    pointer-events="auto"
    on.pointerdown={presses.press_guest(number, event)}
  >
    if opening.chosen == number and opening.scrubbed is none { <people.Spotlight/> }
    if is_in_tunnel { <people.Eyes/> } else { <people.Person look={look}/> }
  </g>
}

// These go beneath the whole picture, so that one guest's margin never covers another guest.
pub view Margins() {
  live ride_cell = rides.nearest_cell(@line.park.plot)

  if @ride_cell is some(cell) {
    <rides.Seats venue={workshop.current} cell={cell} progress={@ride_progress}>
      view rider(seat) {
        <Rider seat={seat}>
          view drawing(number) { <Margin number={number}/> }
        </Rider>
      }
    </rides.Seats>
  }
  for figure in @figures {
    if not figure.is_in_tunnel {
      <g transform={figure.at.translate()}><Margin number={figure.number}/></g>
    }
  }
}

view Margin(number: Size) {
  look = @looks.get(number) else return

  <g cursor="pointer" on.pointerdown={presses.press_guest(number, event)}>
    <people.Margin look={look}/>
  </g>
}
