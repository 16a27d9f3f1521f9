// The slab of land that the park stands on, and everything that lies flat on it.
import ../rules/grid { Cell }
import ../rules/line { Line }
import ../rules/park { Plot }
import ./iso { Point }

const far = Point { x: -0.5, y: -0.5 }

// The slab has a strip of street along its two near sides.
const near = Point { x: F64(grid.columns) + 0.5, y: F64(grid.rows) + 0.5 }

pub const checkers: Text = squares(grid.all_cells.filter(cell => (cell.x + cell.y) % 2 == 0), 0.5)

pub view Land(plot: Plot) {
  soil = iso.block(far.moved(0.0, 0.0, -28.0), near.moved(0.0, 0.0, -28.0), 28.0)
  curb = iso.block(far.moved(0.0, 0.0, -7.0), near.moved(0.0, 0.0, -7.0), 7.0)

  <path d={soil.south} fill="#a8714a"/>
  <path d={soil.east} fill="#85573a"/>
  <path d={curb.south} fill="#cfc3b2"/>
  <path d={curb.east} fill="#b2a593"/>
  <path d={curb.top} fill="#e9e1d3"/>
  <g transform={iso.flat}>
    <rect x="-0.5" y="-0.5" width={grid.columns} height={grid.rows} fill="#a3d16f"/>
    <path d={checkers} fill="#9aca66"/>
    <Water cells={grid.all_cells.filter(cell => plot.terrain(cell) == :water)}/>
    <path class="pad" d={squares([plot.platform], 0.4)}/>
  </g>
}

// The dark of night, over the whole slab except for these cells.
pub view Veil(holes: List<Cell>) {
  slab = iso.block(far.moved(0.0, 0.0, -28.0), near.moved(0.0, 0.0, -28.0), 28.0)
  tiles = holes.map(cell => {
    middle = iso.middle(cell)
    iso.block(middle.moved(-0.5, -0.5), middle.moved(0.5, 0.5), 0.0).top
  })

  <path class="veil" d="{slab.top} {slab.south} {slab.east} {tiles.join(" ")}"/>
}

view Water(cells: List<Cell>) {
  <path class="bank" d={channels(cells)}/>
  <path class="water" d={channels(cells)}/>
  for cell in cells key cell {
    if (cell.x + 2 * cell.y) % 3 != 0 {
      <ellipse
        class="ripple"
        cx={cell.x}
        cy={cell.y}
        rx="0.2"
        ry="0.2"
        style.animation-delay="{-cell.x - cell.y}s"
      />
    }
  }
}

// A thick, round stroke from each cell to those near it makes one smooth shore.
pub fn channels(cells: [Cell]) -> Text {
  var path = ""
  for from in cells {
    for to in cells {
      if from.distance_squared(to) <= 2 { path.add("M {from.x} {from.y} L {to.x} {to.y} ") }
    }
  }

  path
}

// Paving that the railings couldn't use lies loose on the grass.
pub view LoosePaving(line: Line, unlit: Set<Cell>) {
  for cell in line.loose_cells() key cell {
    if line.park.paving(cell) == :path {
      <path
        class="loose"
        class.unlit={unlit.has(cell)}
        transform={iso.flat}
        d={squares([cell], 0.36)}
      />
    }
  }
}

// A path, in cells, with a square that reaches `reach` from the middle of each one.
pub fn squares(cells: [Cell], reach: F64) -> Text {
  side = 2.0 * reach
  cells
    .map(cell => "M {F64(cell.x) - reach} {F64(cell.y) - reach} h {side} v {side} h {-side} Z")
    .join(" ")
}

// The picket fence along the two far sides.
pub view Fence(is_night: Bool) {
  <path
    class="fence-rail"
    class.unlit={is_night}
    d="M {Point { ..far, y: near.y - 1.0, z: 8.0 }.xy()} L {Point { ..far, z: 8.0 }.xy()} L {Point { ..far, x: near.x - 1.0, z: 8.0 }.xy()}"
  />
  <path
    class="pickets"
    class.unlit={is_night}
    d={pickets(:south, grid.rows) + pickets(:east, grid.columns)}
  />
}

fn pickets(way: grid.Direction, cells: Int) -> Text {
  List.filled_by(cells * 4 + 1, i => "M {far.toward(way, F64(i) / 4.0).xy()} v -13 ").join("")
}
