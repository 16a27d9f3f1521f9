// A park as text, with a character for each cell. Plots, saved parks and tests are written this
// way.
//
//     .  grass     ~  water     T  tree     R  ride     G  gate     P  platform     #  hedge
//     > v < ^ +    path that heads east, south, west, north or nowhere
//     e s w n o    tunnel, likewise
//     E S W N O    bridge, likewise
//     1 to 8       a spectacle
//     *            a lamp
//     !            a placard
import ./grid { Cell, Direction }
import ./park { Feature, Park, Paving, Piece, Plot, Terrain }
import ./spectacle { Spectacle }

const headings: List<Direction?> = [:east, :south, :west, :north, none]

table paving_marks(kind: Paving) -> Str {
  :path   => ">v<^+"
  :tunnel => "eswno"
  :bridge => "ESWNO"
}

fn mark_of(piece: Piece) -> u8 {
  match piece {
    :paving(kind, heading) =>
      paving_marks(kind)[headings.find(heading) else panic("no such heading")]
    :hedge => '#'
    :post(:lamp) => '*'
    :post(:placard) => '!'
    :spectacle(spectacle) => '1' + u8(Int(spectacle))
  }
}

fn piece_of(mark: u8) -> Piece? {
  for kind in Paving.all {
    if paving_marks(kind).find(mark) is some(i) { return :paving(kind, headings[i]) }
  }

  if mark == '*' { return :post(:lamp) }
  if mark == '!' { return :post(:placard) }
  if mark == '#' { :hedge } else { :spectacle(try Spectacle.all.get(Int(mark) - '1')) }
}

table terrain_of(mark: u8) -> Terrain {
  '~'  => :water
  'T'  => :tree
  'R'  => :ride
  'G'  => :gate
  'P'  => :platform
  else => :grass
}

// Anything beyond the fence is left out.
fn marks(sketch: Str) -> List<(Cell, u8)> {
  var found = List<(Cell, u8)>()
  for y, row in sketch.lines() {
    for x, mark in row.bytes {
      if grid.cell_at(x, y) is some(cell) { found.push((cell, mark)) }
    }
  }

  found
}

// Reads the land, and ignores what's built on it. This is none without a gate and a platform.
pub fn read_plot(sketch: Str, budget: Size) -> Plot? {
  var features = Map<Cell, Feature>(), gate: Cell? = none, platform: Cell? = none
  for (cell, mark) in marks(sketch) {
    match terrain_of(mark) {
      :grass => {}
      :gate => gate = cell
      :platform => platform = cell
      else => features[cell] = terrain_of(mark)
    }
  }

  Plot { gate: try gate, platform: try platform, features, budget }
}

// Builds the sketch's pieces on a plot. Anyone can write a sketch, so a piece that the player
// couldn't have built is left out.
pub fn build(plot: Plot, sketch: Str) -> Park {
  var park = Park(plot)
  for (cell, mark) in marks(sketch) {
    piece = piece_of(mark) else continue
    if piece == :post(:lamp) and plot.time == :day { continue }
    park.put(cell, piece) catch _ { continue }
  }

  park
}

// Writes what's been built, and leaves out the land.
pub fn write(park: Park) -> Text {
  var sketch = ""
  for cell in grid.all_cells {
    if cell.x == 0 and cell.y > 0 { sketch.push('\n') }
    sketch.push(if park.pieces.get(cell) is some(piece) { mark_of(piece) } else { '.' })
  }

  sketch
}
