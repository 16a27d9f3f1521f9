// The guests in the picture of the park.
import ./rules/grid { Cell }
import ./scene/curve
import ./scene/people
import ./scene/rides
import ./scene/staging
import ./state/opening
import ./state/workshop

// An open park keeps the line that it opened with, whatever another tab builds meanwhile.
pub live line = opening.today?.line else workshop.line

live stretches = curve.stretches(@line)
live looks = opening.today?.guests.map(people.look_of) else []
live riders = opening.today?.riders() else []

live figures = if opening.today is some(today) {
  staging.figures(today, @stretches, opening.beat_share)
} else {
  []
}

pub view Layer(layer: Int) {
  for figure in @figures {
    if figure.layer == layer {
      <g transform={figure.at.translate()}>
        <Visitor number={figure.number} is_in_tunnel={figure.is_in_tunnel}/>
      </g>
    }
  }
}

pub view Ride(cell: Cell) {
  live progress = if opening.today is some(today) {
    staging.ride_progress(today, opening.beat_share)
  } else {
    0.0
  }

  <rides.Ride venue={workshop.current} cell={cell} progress={@progress}>
    view rider(seat) {
      if @riders.get(seat) is some(number) {
        <g transform="scale(0.8)"><Visitor number={number}/></g>
      }
    }
  </rides.Ride>
}

view Visitor(number: Size, is_in_tunnel: Bool = false) {
  look = @looks.get(number) else return

  <g class="guest" data-guest={number}>
    if is_in_tunnel { <people.Eyes/> } else { <people.Person look={look}/> }
  </g>
}
