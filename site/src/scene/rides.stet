// The three tiny rides. Each goes round twice in its eight seconds.
import ../rules/day
import ../rules/grid { Cell }
import ../rules/park { Plot }
import ../rules/venue { Venue }
import ./iso

const full_turn = 6.283185307179586

// A ride covers four cells, and is drawn with the nearest of them.
pub fn nearest_cell(plot: Plot) -> Cell? {
  grid.all_cells.last_where(cell => plot.terrain(cell) == :ride)
}

// `progress` runs from 0 to 1, and `rider` draws whoever is in a seat, sitting at the origin.
pub view Ride(venue: Venue, cell: Cell, progress: F64, rider: view(Int)) {
  live angle = turned(progress)

  <g class="ride" transform={site(cell)} stroke-linejoin="round">
    <path d="M -50 -4 V 0 A 50 29 0 0 0 50 0 V -4 Z" fill="#d6384b"/>
    <ellipse cy="-4" rx="50" ry="29" fill="#fff1cf" stroke="#f6c445" stroke-width="2"/>
    match venue {
      :green => <Teacup angle={@angle} rider={rider}/>
      :creek => <Molehill angle={@angle} rider={rider}/>
      :orchard => <Wheel angle={@angle} rider={rider}/>
    }
  </g>
}

// Draws just the riders, where the Ride does.
pub view Seats(venue: Venue, cell: Cell, progress: F64, rider: view(Int)) {
  <g transform={site(cell)}>
    for seat in 0..day.seats {
      <g transform={seat_place(venue, turned(progress), seat)}>rider(seat)</g>
    }
  </g>
}

fn site(cell: Cell) -> Text { iso.middle(cell).moved(-0.5, -0.5).translate() }

// It starts and stops gently.
fn turned(progress: F64) -> F64 {
  2.0 * full_turn * progress * progress * (3.0 - 2.0 * progress)
}

fn seat_place(venue: Venue, angle: F64, seat: Int) -> Text {
  match venue {
    :green => "{orbit(seat_angle(angle, seat), 17.0, 5.0)} translate(0 -28)"
    :creek => "{orbit(seat_angle(angle, seat), 37.0, 20.0)} translate(0 -6)"
    :orchard => "{orbit(seat_angle(angle, seat), 28.0, 28.0)} translate(0 -36)"
  }
}

fn seat_angle(angle: F64, seat: Int) -> F64 { angle + 0.6 + full_turn * F64(seat) / F64(day.seats) }

// The point at this angle on an ellipse round the origin.
fn orbit(angle: F64, across: F64, down: F64) -> Text {
  "translate({(across * angle.cos()).to_fixed(1)} {(down * angle.sin()).to_fixed(1)})"
}

// The seats on the far half of a flat circle, or on the near half.
fn seats_on(is_near: Bool, angle: F64) -> List<Int> {
  List
    .filled_by(day.seats, seat => seat)
    .filter(seat => (seat_angle(angle, seat).sin() >= 0.0) == is_near)
}

view Teacup(angle: F64, rider: view(Int)) {
  <ellipse cy="-6" rx="38" ry="19" fill="#fff" stroke="#7cc4ea" stroke-width="3"/>
  <ellipse
    cx={30.0 * angle.cos()}
    cy={-22.0 + 6.0 * angle.sin()}
    rx="9"
    ry="8"
    fill="none"
    stroke="#4aa8ee"
    stroke-width="4"
  />
  <ellipse cy="-34" rx="29" ry="12" fill="#2f7fc0" stroke="#fff" stroke-width="3"/>
  for seat in seats_on(false, angle) + seats_on(true, angle) {
    <g transform={seat_place(:green, angle, seat)}>rider(seat)</g>
  }
  <path d="M -29 -34 A 29 12 0 0 0 29 -34 C 29 8 -29 8 -29 -34" fill="#4aa8ee"/>
  <path d="M -29 -34 A 29 12 0 0 0 29 -34" fill="none" stroke="#fff" stroke-width="3"/>
  for seat in seats_on(true, angle) {
    <circle transform={orbit(seat_angle(angle, seat), 19.0, 7.0)} cy="-19" r="3.2" fill="#fff"/>
  }
}

view Molehill(angle: F64, rider: view(Int)) {
  <ellipse
    cy="-5"
    rx="37"
    ry="20"
    fill="none"
    stroke="#96622f"
    stroke-width="9"
    stroke-dasharray="2.5 4"
  />
  <ellipse cy="-5" rx="37" ry="20" fill="none" stroke="#5d5770" stroke-width="2"/>
  for seat in seats_on(false, angle) { <Cart angle={angle} seat={seat}>rider(seat)</Cart> }
  <ellipse cy="-33" rx="8" ry="11" fill="#4d4358"/>
  <path d="M -3.5 -38 h 0 M 3.5 -38 h 0" stroke="#fff" stroke-width="2" stroke-linecap="round"/>
  <circle cy="-34" r="2.6" fill="#ff9db4"/>
  <path d="M -25 -5 Q -14 -29 -8 -28 Q 0 -25 8 -28 Q 14 -29 25 -5 Q 0 12 -25 -5" fill="#a8714a"/>
  for seat in seats_on(true, angle) { <Cart angle={angle} seat={seat}>rider(seat)</Cart> }
}

view Cart(angle: F64, seat: Int, children: view()) {
  <g transform={seat_place(:creek, angle, seat)}>
    children()
    <path d="M -10 -8 H 10 L 8 3 H -8 Z" fill="#ff9f1c" stroke="#c96f00"/>
  </g>
}

view Wheel(angle: F64, rider: view(Int)) {
  <g transform="translate(0 -50)">
    <g transform="rotate({seat_angle(angle, 0) * 360.0 / full_turn})" fill="none" stroke="#ef5777">
      <path d="M -28 0 H 28 M 0 -28 V 28 M -20 -20 L 20 20 M -20 20 L 20 -20" stroke-width="1.5"/>
      <circle r="28" stroke-width="4"/>
      <circle
        r="28"
        stroke="#fff"
        stroke-width="2.5"
        stroke-dasharray="0 11"
        stroke-linecap="round"
      />
    </g>
    <path
      d="M -19 52 L 0 0 L 19 52"
      fill="none"
      stroke="#5d5770"
      stroke-width="4"
      stroke-linecap="round"
    />
    <circle r="4.5" fill="#f6c445"/>
  </g>
  for seat in 0..day.seats {
    <g transform={seat_place(:orchard, angle, seat)}>
      <path d="M -9 -7 L 0 -14 L 9 -7" fill="none" stroke="#5d5770"/>
      rider(seat)
      <path d="M -10 -7 H 10 Q 10 4 0 4 T -10 -7" fill="#4aa8ee"/>
    </g>
  }
}
