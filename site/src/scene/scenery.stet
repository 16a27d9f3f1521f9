// Hedges, lamps, placards, trees and the gate.
import ../rules/grid { Cell, Direction }
import ../rules/park { Park }
import ./iso { Point }

pub const hedge_height = 21.0

pub view Hedge(park: Park, cell: Cell) {
  middle = iso.middle(cell)
  far = middle.moved(-reach(park, cell, :west), -reach(park, cell, :north))
  near = middle.moved(reach(park, cell, :east), reach(park, cell, :south))
  block = iso.block(far, near, hedge_height)

  <g class="hedge" stroke-width="3" stroke-linejoin="round">
    <path d={block.east} fill="#2a7043" stroke="#2a7043"/>
    <path d={block.south} fill="#37894e" stroke="#37894e"/>
    <path d={block.top} fill="#54a95f" stroke="#54a95f"/>
    <g transform={middle.translate()} stroke-linecap="round" fill="none" stroke-width="1.6">
      <path d="M -13 -22 q 3 -4 6 0 M 3 -26 q 3 -4 6 0 M 1 -16 q 3 -4 6 0" stroke="#7cc578"/>
      <path d="M -17 -6 q 2 3 5 1 M -9 2 q 2 3 5 1 M 8 -1 q 3 2 5 -2" stroke="#4c9f5c"/>
      if (cell.x * 7 + cell.y * 3) % 4 == 0 {
        <path d="M -4 -25 h 0 M 12 -20 h 0 M -12 0 h 0" stroke="#ffd9e4" stroke-width="4"/>
      }
    </g>
  </g>
}

// A hedge grows out to meet its neighbors.
fn reach(park: Park, cell: Cell, way: Direction) -> F64 {
  if cell.step(way) is some(next) and park.pieces.get(next) == :hedge { 0.5 } else { 0.33 }
}

// Stands on the origin.
pub view Post(post: park.Post) {
  match post {
    :lamp => <Lamp/>
    :placard => <Placard/>
  }
}

pub table post_height(post: park.Post) -> F64 {
  :lamp    => 46.0
  :placard => 42.0
}

view Lamp() {
  <g class="lamp" stroke="#3b3350" stroke-linecap="round" stroke-linejoin="round">
    <ellipse rx="8" ry="4.5" fill="#00000026" stroke="none"/>
    <path d="M -4 0 L -1.2 -8 V -27 H 1.2 V -8 L 4 0 Q 0 3 -4 0" fill="#6d6488"/>
    <path d="M -4 -27 L -6.5 -39 H 6.5 L 4 -27 Z" fill="#ffd75e" stroke-width="1.4"/>
    <ellipse cy="-33" rx="2.4" ry="3.6" fill="#fffbe6" stroke="none"/>
    <path d="M -8 -39 Q -2 -42 0 -46 Q 2 -42 8 -39 Z" fill="#6d6488"/>
  </g>
}

view Placard() {
  <g class="placard" stroke-linejoin="round">
    <ellipse rx="8" ry="4.5" fill="#00000026"/>
    <path d="M -2 0 V -20 H 2 V 0 Q 0 2 -2 0" fill="#83552f"/>
    <g
      transform="translate(0 -29) rotate(-5)"
      text-anchor="middle"
      font-size="10"
      font-weight="800"
    >
      <rect
        x="-20"
        y="-12"
        width="40"
        height="24"
        rx="4"
        fill="#ffe27a"
        stroke="#d6384b"
        stroke-width="2"
      />
      <text y="-1.5" fill="#a81f35">"Nearly"</text>
      <text y="8" fill="#a81f35">"there!"</text>
    </g>
  </g>
}

pub view Tree(cell: Cell) {
  <g class="tree" transform={iso.middle(cell).translate()}>
    <ellipse rx="22" ry="12" fill="#00000018"/>
    <path d="M -4 2 L -3 -24 H 3 L 4 2 Q 0 5 -4 2" fill="#83552f"/>
    <circle cx="-11" cy="-32" r="14" fill="#3d9160"/>
    <circle cx="11" cy="-32" r="14" fill="#2f7d55"/>
    <circle cy="-45" r="17" fill="#48a267"/>
    <circle cx="-5" cy="-49" r="9" fill="#62b777"/>
    if cell.x % 3 != 1 {
      <path
        d="M -14 -31 h 0 M 7 -46 h 0 M 13 -29 h 0"
        stroke="#f0564f"
        stroke-width="5.5"
        stroke-linecap="round"
      />
    }
  </g>
}

pub view Gate(cell: Cell) {
  // The skew stands the drawing along the south fence.
  <g class="gate" transform="{iso.middle(cell).toward(:south, 0.5).translate()} skewY(30.3)">
    <path d="M -17 0 V -42 M 17 0 V -42" stroke="#fffaf0" stroke-width="5"/>
    <path d="M -17 0 V -42 M 17 0 V -42" stroke="#d6384b" stroke-width="5" stroke-dasharray="5"/>
    <path
      d="M -25 -38 V -51 Q 0 -64 25 -51 V -38 Q 0 -46 -25 -38 Z"
      fill="#d6384b"
      stroke="#f6c445"
      stroke-width="1.5"
    />
    <text y="-45" text-anchor="middle" font-size="10" font-weight="800" fill="#fffaf0">
      "QUEUE"
    </text>
  </g>
}

// A sign that points at a cell, from above or below.
pub view Marker(at: Point, label: Str, is_below: Bool = false) {
  <g class="marker" transform={at.translate()} pointer-events="none">
    <path
      transform={if is_below { "scale(1 -1)" } else { "" }}
      d="M 0 -8 l -6 -9 h -26 a 10 10 0 0 1 0 -20 h 64 a 10 10 0 0 1 0 20 h -26 Z"
      fill="#33264d"
    />
    <text
      y={if is_below { 31 } else { -23 }}
      text-anchor="middle"
      font-size="12"
      font-weight="700"
      fill="#fff"
    >
      {label}
    </text>
  </g>
}

pub view Clouds() {
  for (x, y, size) in [(150, 150, 1.0), (255, 95, 0.6), (760, 130, 1.2), (900, 230, 0.7)] key x {
    <path
      class="cloud"
      transform="translate({x} {y}) scale({size})"
      d="M -40 0 a 13 13 0 0 1 4 -26 a 22 22 0 0 1 41 -9 a 17 17 0 0 1 27 11 a 12 12 0 0 1 2 24 Z"
    />
  }
}
