// The night sky, and the light on the park.
import ../rules/grid { Cell, Direction }
import ../rules/park { Park }
import ../rules/sight
import ./ground
import ./iso

// The paints that the rest of the night is drawn with.
pub view Paints() {
  <defs>
    <filter
      id="moonlight"
      x="-0.3"
      y="-0.3"
      width="1.6"
      height="1.6"
      color-interpolation-filters="sRGB"
    >
      <feColorMatrix values="0.26 0.1 0.02 0 0.02  0.05 0.36 0.03 0 0.04  0.06 0.2 0.3 0 0.15  0 0 0 1 0"/>
    </filter>
    <radialGradient id="lamplight">
      <stop offset="0" stop-color="#fff6cf" stop-opacity="0.95"/>
      <stop offset="0.35" stop-color="#ffd978" stop-opacity="0.55"/>
      <stop offset="1" stop-color="#ffb84d" stop-opacity="0"/>
    </radialGradient>
    <radialGradient id="moonglow">
      <stop offset="0.2" stop-color="#cdd6ff" stop-opacity="0.3"/>
      <stop offset="1" stop-color="#cdd6ff" stop-opacity="0"/>
    </radialGradient>
  </defs>
}

pub view Sky() {
  <g class="night-sky" pointer-events="none">
    for band in 0..3 {
      <path class="starlight" d={stars(band)} stroke-width={1.6 + 0.8 * F64(band)}/>
    }
    <g transform="translate(770 120)">
      <circle r="95" fill="url(#moonglow)"/>
      <path d="M 6 -29 A 30 30 0 1 0 28 10 A 23 23 0 0 1 6 -29" fill="#fdf6d8"/>
    </g>
  </g>
}

// The higher the band, the fewer its stars. Squaring scatters them.
fn stars(band: Int) -> Text {
  dots = List.filled_by(90 - 35 * band, i => {
    n = i + 100 * band
    "M {10 + (n * n * 37 + n * 211) % 983} {8 + (n * n * 53 + n * 97) % 647} h 0 "
  })

  dots.join("")
}

// Darkens all the land but the cells that are lit, and warms those.
pub view Pools(park: Park, lit: List<Cell>) {
  live pools = ground.squares(lit, 0.5)

  <ground.Veil holes={lit}/>
  <g transform={iso.flat}>
    <path class="checkers" d={ground.checkers}/>
    <clipPath id="pools"><path d={@pools}/></clipPath>
    <path class="pool" d={@pools}/>
    <g clip-path="url(#pools)">
      for cell in lit key cell {
        if park.pieces.get(cell) is some(piece) and sight.shines(piece) {
          <circle cx={cell.x} cy={cell.y} r="3" fill="url(#lamplight)"/>
        }
      }
    </g>
    // Water would lose its color under the dark and the lamplight alike.
    <path
      class="sheen"
      d={ground.channels(grid.all_cells.filter(cell => park.plot.terrain(cell) == :water))}
    />
    <path class="pool-rim" d={rim(lit)}/>
  </g>
}

// A path, in cells, along each side where light meets dark.
fn rim(lit: [Cell]) -> Text {
  var path = ""
  for cell in lit {
    for way in Direction.all {
      if cell.step(way) is some(next) and lit.has(next) { continue }
      corner = iso.middle(cell).toward(way, 0.5).moved(F64(way.dy) / 2.0, F64(way.dx) / 2.0)
      path.add("M {corner.x} {corner.y} l {-way.dy} {-way.dx} ")
    }
  }

  path
}

// The glow round a lamp's lantern or the volcano's crater.
pub view Halo(cell: Cell) {
  <circle
    transform={iso.middle(cell, z: 33.0).translate()}
    r="24"
    fill="url(#lamplight)"
    pointer-events="none"
  />
}
