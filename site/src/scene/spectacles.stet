// A drawing of each spectacle. Each stands on the origin, and is about 50 wide and 60 tall.
import ../rules/spectacle { Spectacle }

pub view Drawing(spectacle: Spectacle) {
  <g class="spectacle {spectacle.name}" stroke-linecap="round" stroke-linejoin="round">
    <ellipse rx="22" ry="12" fill="#00000018"/>
    match spectacle {
      :gnome => <Gnome/>
      :balloons => <Balloons/>
      :fountain => <Fountain/>
      :windmill => <Windmill/>
      :juggler => <Juggler/>
      :octopus => <Octopus/>
      :dragon => <Dragon/>
      :volcano => <Volcano/>
    }
  </g>
}

// The drawing by itself, for a button or a list.
pub view Thumbnail(spectacle: Spectacle) {
  <svg class="thumbnail" viewBox="-36 -60 72 74" aria-hidden="true">
    <Drawing spectacle={spectacle}/>
  </svg>
}

view Gnome() {
  <path d="M 10 3 V -6 h 5 V 3 Z" fill="#fff6e6"/>
  <path d="M 4 -5 a 8.5 8 0 0 1 17 0 Z" fill="#e8503f"/>
  <path d="M 9 -9 h 0 M 15 -8 h 0" stroke="#fff" stroke-width="2.5"/>
  <g class="rock">
    <path d="M -10 1 h 3 M -1 1 h 3" stroke="#553520" stroke-width="5"/>
    <path d="M -14 -1 Q -15 -20 -4 -20 T 6 -1 Z" fill="#3f7fd6"/>
    <circle cx="-4" cy="-22" r="7" fill="#f7c9a3"/>
    <path d="M -11 -21 Q -4 -18 3 -21 Q 3 -10 -4 -6 Q -11 -10 -11 -21" fill="#fff"/>
    <circle cx="-4" cy="-21" r="2.4" fill="#ee9078"/>
    <path d="M -13 -24 Q -4 -28 5 -24 L -2 -47 Z" fill="#e23b45"/>
  </g>
}

view Balloons() {
  <g class="rock">
    <path d="M 0 -12 L -13 -36 M 0 -12 V -44 M 0 -12 L 13 -36" stroke="#fff"/>
    <ellipse cy="-49" rx="8" ry="9.5" fill="#f6c445"/>
    <ellipse cx="-13" cy="-41" rx="8" ry="9.5" fill="#ef5777"/>
    <ellipse cx="13" cy="-41" rx="8" ry="9.5" fill="#4aa8ee"/>
    <ellipse cy="-33" rx="7.5" ry="9" fill="#a56de2"/>
    <path
      d="M -17 -44 l 2 -2 M -3 -53 l 2 -2 M 9 -44 l 2 -2 M -4 -36 l 2 -2"
      stroke="#ffffffb0"
      stroke-width="2"
    />
  </g>
  <rect x="-15" y="-14" width="30" height="14" rx="3" fill="#fffaf0"/>
  <path
    d="M -9 -14 V 0 M 0 -14 V 0 M 9 -14 V 0"
    stroke="#ef5777"
    stroke-width="4"
    stroke-linecap="butt"
  />
  <path d="M -9 2 h 0 M 9 2 h 0" stroke="#553520" stroke-width="9"/>
}

view Fountain() {
  <path d="M -25 -6 V 0 A 25 13 0 0 0 25 0 V -6 Z" fill="#b8b4c4"/>
  <ellipse cy="-6" rx="25" ry="13" fill="#e9e6f0"/>
  <ellipse cy="-6" rx="20" ry="9.5" fill="#5cbbe4"/>
  <path d="M -4 -5 L -2 -24 H 2 L 4 -5 Q 0 -3 -4 -5" fill="#d5d1e0"/>
  <path d="M -12 -26 Q 0 -14 12 -26 Z" fill="#b8b4c4"/>
  <ellipse cy="-26" rx="12" ry="4.5" fill="#8fd6f2" stroke="#e9e6f0" stroke-width="2"/>
  <path
    class="spray"
    d="M 0 -27 C -2 -62 -17 -48 -17 -8 M 0 -27 C 2 -62 17 -48 17 -8 M 0 -27 V -52"
  />
}

view Windmill() {
  <path d="M -14 0 L -9 -34 H 9 L 14 0 Q 0 10 -14 0" fill="#fff6e6"/>
  <path d="M 4 -34 H 9 L 14 0 Q 10 3 6 4 Z" fill="#e6d7bd"/>
  <path d="M -4 5 V -5 a 4 4 0 0 1 8 0 V 5 Z" fill="#83552f"/>
  <path d="M -12 -33 Q 0 -58 12 -33 Z" fill="#3f7fd6"/>
  <g transform="translate(0 -35)">
    <g class="turn">
      for angle in [20, 110, 200, 290] {
        <path
          transform="rotate({angle})"
          d="M 0 0 V -25 H 8 V -7 H 0"
          fill="#f58b6c"
          stroke="#83552f"
          stroke-width="1.5"
        />
      }
    </g>
    <circle r="3" fill="#f6c445"/>
  </g>
}

view Juggler() {
  <path d="M -14 -5 V 0 A 14 7 0 0 0 14 0 V -5 Z" fill="#3f7fd6"/>
  <ellipse cy="-5" rx="14" ry="7" fill="#f6c445"/>
  <path d="M -4 -5 L -2 -16 M 4 -5 L 2 -16" stroke="#33264d" stroke-width="3.5"/>
  <path
    d="M -13 -31 L -9 -24 L 0 -26 L 9 -24 L 13 -31"
    fill="none"
    stroke="#a56de2"
    stroke-width="3"
  />
  <rect x="-5.5" y="-28" width="11" height="15" rx="4" fill="#a56de2"/>
  <circle cy="-33" r="5.5" fill="#f7c9a3"/>
  <path d="M -6 -35 L -9 -43 L -2 -39 L 0 -45 L 2 -39 L 9 -43 L 6 -35 Z" fill="#ef5777"/>
  <circle cy="-32" r="1.7" fill="#e23b45"/>
  <g transform="translate(0 -41)">
    <g class="turn fast">
      <circle cy="-16" r="3.4" fill="#e23b45"/>
      <circle cx="14" cy="8" r="3.4" fill="#fff"/>
      <circle cx="-14" cy="8" r="3.4" fill="#ff9f1c"/>
    </g>
  </g>
}

view Octopus() {
  <g fill="none" stroke="#ee6fa8" stroke-width="4.5">
    <path d="M -6 -20 Q -14 -4 -22 -7 M 6 -20 Q 14 -4 22 -7 M -3 -18 V -6 M 3 -18 V -6"/>
    <g class="rock fast">
      <path d="M -8 -22 Q -24 -18 -21 -32 M 8 -22 Q 24 -18 21 -32"/>
      <path d="M -21 -32 l -5 -11 M 21 -32 l 5 -11" stroke="#fff6e6" stroke-width="2"/>
    </g>
  </g>
  <ellipse cy="-32" rx="13" ry="15" fill="#ee6fa8"/>
  <path d="M -5 -31 h 0 M 5 -31 h 0" stroke="#fff" stroke-width="7"/>
  <path d="M -4.5 -30.5 h 0 M 4.5 -30.5 h 0" stroke="#33264d" stroke-width="3"/>
  <path d="M -3 -24 q 3 3 6 0" fill="none" stroke="#33264d" stroke-width="1.2"/>
  for x in [-9, 9] {
    <path d="M {x - 8} -6 V 4 a 8 4 0 0 0 16 0 V -6 Z" fill="#3f7fd6"/>
    <ellipse cx={x} cy="-6" rx="8" ry="4" fill="#fff6e6" stroke="#f6c445" stroke-width="1.5"/>
  }
}

view Dragon() {
  <path d="M -13 -7 L -10 3 Q 0 8 10 3 L 13 -7 Z" fill="#cf6f45"/>
  <path d="M 8 -13 Q 26 -12 22 -29" fill="none" stroke="#1f8a6d" stroke-width="5"/>
  <path d="M 17 -28 L 22 -38 L 27 -28 Z" fill="#f6c445"/>
  <g class="rock">
    <path d="M 0 -22 L 5 -50 L 18 -42 L 13 -37 L 16 -30 L 10 -28 Z" fill="#6fd0a0"/>
  </g>
  <ellipse cy="-16" rx="14" ry="11" fill="#27a07c"/>
  <path d="M -7 -19 Q -14 -28 -8 -41" fill="none" stroke="#27a07c" stroke-width="9"/>
  <path d="M -7 -47 l 3 -8 l 2 9 M -12 -48 l 1 -7 l 3 7" fill="#f6c445"/>
  <path d="M -8 -43 L -20 -41" stroke="#2fb38b" stroke-width="11"/>
  <path d="M -11 -45 h 0" stroke="#fff" stroke-width="4.5"/>
  <path d="M -11.5 -45 h 0 M -22 -43 h 0" stroke="#33264d" stroke-width="2"/>
  <g transform="translate(-25 -39)">
    <path class="flame" d="M 0 0 Q -6 -5 -11 3 Q -4 6 0 0" fill="#ff8a2a"/>
  </g>
}

view Volcano() {
  <g transform="translate(0 -36)" fill="#fff">
    <circle class="puff" r="7"/>
    <circle class="puff late" cx="3" r="6"/>
  </g>
  <path d="M -27 0 Q -13 -14 -8 -33 H 8 Q 13 -14 27 0 Q 0 20 -27 0" fill="#7b6068"/>
  <path d="M 8 -33 Q 13 -14 27 0 Q 18 7 8 9 Q 9 -14 3 -33 Z" fill="#604852"/>
  <path
    d="M -8 -33 Q -14 -16 -9 -16 T -4 -22 Q -3 -6 1 -8 T 4 -23 Q 13 -14 8 -33 Z"
    fill="#ff6b2c"
  />
  <ellipse cy="-33" rx="8" ry="3.5" fill="#ffcf3f"/>
  <path class="spray lava" d="M 0 -35 Q -8 -60 -19 -34 M 0 -35 Q 9 -62 19 -36"/>
}
