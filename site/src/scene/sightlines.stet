// Marks on the ground that explain a layout.
import ../rules/advice { Glimpse }
import ../rules/forecast { Reveal }
import ../rules/grid
import ../rules/line { Line, Spot }
import ../rules/park { Park }
import ../rules/sight
import ./curve
import ./ground
import ./iso

// Shades all that can't be seen from one spot.
pub view Shade(park: Park, eye: Spot) {
  live hidden = grid.all_cells.filter(cell => not sight.can_see_cell(park, eye, cell))

  <path
    class="shade"
    transform={iso.flat}
    d={ground.squares(@hidden, 0.5)}
    fill="#1d1b4b"
    opacity={if park.plot.time == :day { "0.34" } else { "0.48" }}
    pointer-events="none"
  />
}

// A dotted line from the spot where a spectacle is first seen.
pub view RevealLine(line: Line, it: Reveal) {
  surprise = it.surprise else return
  (from, to) = (curve.stretches(line)[surprise.beat].course.at(0.5), iso.middle(it.cell))

  <g class="reveal-line" stroke="#33264d" opacity="0.7">
    <path
      d="M {from.xy()} L {to.xy()}"
      stroke-width="2.5"
      stroke-dasharray="0 6"
      stroke-linecap="round"
    />
    <ellipse transform={from.translate()} rx="6" ry="3.5" fill="#fff" stroke-width="2"/>
  </g>
}

pub view RevealTag(it: Reveal) {
  <g
    class="reveal-tag"
    transform="{iso.middle(it.cell).translate()} translate(0 14)"
    pointer-events="none"
  >
    <rect
      x="-20"
      y="-8"
      width="40"
      height="16"
      rx="8"
      fill={if it.surprise?.is_spoiled() == false { "#1f7a48" } else { "#a8432b" }}
    />
    <text y="4" text-anchor="middle" font-size="11" font-weight="700" fill="#fff">
      if it.is_lit { "{it.percent()}%" } else { "Unlit" }
    </text>
  </g>
}

// A pin where the worst crowd was seen from. Like the stripe, it shows while the line has the spot.
pub view CrowdMark(line: Line, worst: Glimpse) {
  stretch = curve.stretches(line).first_where(it => it.spot == worst.spot) else return
  tip = stretch.course.at(0.5)

  // In the far corner it hangs down, or a phone's headcount and purse would cover it.
  is_below = tip.screen_y() < 160.0

  <g
    class="crowd-mark"
    transform={tip.translate()}
    role="img"
    aria-label="Someone saw {worst.people} people ahead from here"
    pointer-events="none"
  >
    <g class="pin" text-anchor="middle" font-size="18" font-weight="800">
      <path
        transform={if is_below { "scale(1 -1)" } else { "" }}
        d="M 0 0 L -8 -19 A 16 16 0 1 1 8 -19 Z"
        fill="#6a2fd0"
        stroke="#fff"
        stroke-width="2.5"
        stroke-linejoin="round"
      />
      <text y={if is_below { 39.5 } else { -26.5 }} fill="#fff">
        "{worst.people}"
      </text>
    </g>
  </g>
}
