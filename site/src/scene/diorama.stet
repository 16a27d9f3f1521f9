// Puts the park together, from the back to the front.
import ../rules/grid { Cell, Direction }
import ../rules/line { Line, Spot }
import ../rules/park { Park, Piece }
import ../rules/sight
import ./curve { Stretch }
import ./ground
import ./iso
import ./night
import ./rides
import ./scenery
import ./spectacles
import ./staging
import ./walkway

// `moods` colors the stripe on the line, and `overlay` is drawn flat on the ground. `ride` draws
// the ride, given the nearest of its cells, and `guests` draws those in one layer.
pub view Diorama(
  line: Line,
  moods: Map<Spot, Int>,
  overlay: view(),
  ride: view(Cell),
  guests: view(Int),
) {
  live stretches = curve.stretches(line)
  live ride_cell = rides.nearest_cell(line.park.plot)
  live is_night = line.park.plot.time == :night
  live unlit = Set.of(grid.all_cells.filter(cell => not sight.is_lit(line.park, cell)))

  if @is_night {
    <night.Paints/>
    <night.Sky/>
  } else {
    <scenery.Clouds/>
  }
  <ground.Land plot={line.park.plot}/>
  if @is_night {
    <night.Pools park={line.park} lit={grid.all_cells.filter(cell => not @unlit.has(cell))}/>
  }
  <ground.Fence is_night={@is_night}/>
  <ground.LoosePaving line={line} unlit={@unlit}/>
  for stretch in @stretches {
    if not walkway.is_raised(stretch) {
      <walkway.Paving stretch={stretch} is_unlit={@unlit.has(stretch.spot.cell)}/>
    }
  }
  for stretch in @stretches {
    if not walkway.is_raised(stretch) { <walkway.Stripe stretch={stretch} moods={moods}/> }
  }
  overlay()
  for depth in 0..iso.depths {
    here = @stretches.filter(stretch => iso.depth(stretch.spot.cell) == depth)
    <Storey
      moods={moods}
      unlit={@unlit}
      stretches={here.filter(stretch => stretch.spot.level is (:ground | :beneath))}
    >
      guests(staging.layer_of(depth, false))
    </Storey>
    for cell in grid.all_cells key cell {
      if iso.depth(cell) == depth and not is_bare(line.park, cell) {
        <g filter={if @unlit.has(cell) { "url(#moonlight)" } else { "none" }}>
          <Fixture line={line} cell={cell}/>
        </g>
        if cell == @ride_cell { ride(cell) }
      }
    }
    <Storey
      moods={moods}
      unlit={@unlit}
      stretches={here.filter(stretch => stretch.spot.level == :deck)}
    >
      guests(staging.layer_of(depth, true))
    </Storey>
  }
  guests(staging.street_layer)
  if not line.reaches_ride() {
    <scenery.Marker at={iso.middle(line.park.plot.platform)} label="To here"/>
    <scenery.Marker at={iso.middle(line.end().cell)} label="From here" is_below={true}/>
  }
}

// The guests stand between the far railings and the near ones.
view Storey(moods: Map<Spot, Int>, unlit: Set<Cell>, stretches: List<Stretch>, children: view()) {
  for stretch in stretches {
    if walkway.is_raised(stretch) {
      <walkway.Paving stretch={stretch} is_unlit={unlit.has(stretch.spot.cell)}/>
      <walkway.Stripe stretch={stretch} moods={moods}/>
    }
    <walkway.Railing edge={stretch.edges().0} is_unlit={unlit.has(stretch.spot.cell)}/>
  }
  children()
  for stretch in stretches {
    <walkway.Railing edge={stretch.edges().1} is_unlit={unlit.has(stretch.spot.cell)}/>
  }
}

fn is_bare(park: Park, cell: Cell) -> Bool {
  park.plot.terrain(cell) is (:grass | :water) and not park.pieces.has(cell)
}

// Whatever stands in one cell.
view Fixture(line: Line, cell: Cell) {
  if line.park.plot.time == :night
      and line.park.pieces.get(cell) is some(piece)
      and sight.shines(piece) {
    <night.Halo cell={cell}/>
  }
  match line.park.pieces.get(cell) {
    some(:hedge) => <scenery.Hedge park={line.park} cell={cell}/>
    some(:post(post)) => <g transform={iso.middle(cell).translate()}><scenery.Post post={post}/></g>
    some(:spectacle(spectacle)) => <g transform={iso.middle(cell).translate()}>
      <spectacles.Drawing spectacle={spectacle}/>
    </g>
    some(:paving(:tunnel, _)) => <walkway.Tunnel cell={cell} mouths={mouths(line, cell)}/>
    some(:paving(:bridge, _)) => if not line.spots.has(Spot { cell, level: :deck }) {
      <walkway.LoneDeck cell={cell}/>
    }
    else => {}
  }
  match line.park.plot.terrain(cell) {
    :tree => <scenery.Tree cell={cell}/>
    :gate => <scenery.Gate cell={cell}/>
    else => {}
  }
}

fn mouths(line: Line, cell: Cell) -> List<Direction> {
  position = line.spots.find_where(spot => spot.cell == cell) else return []
  [position - 1, position + 1].filter_map(next => cell.direction_to(try line.spots.get(next)?.cell))
}

// About how tall a piece is drawn.
pub fn height_of(piece: Piece) -> F64 {
  match piece {
    :paving(:path, _) => 0.0
    :paving(:tunnel, _) => walkway.tunnel_height
    :paving(:bridge, _) => curve.deck_height
    :hedge => scenery.hedge_height
    :post(post) => scenery.post_height(post)
    :spectacle(_) => 40.0
  }
}
