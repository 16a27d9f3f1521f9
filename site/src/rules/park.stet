// A plot of land, and what the player has built on it.
import ./grid { Cell, Direction }
import ./spectacle { Spectacle }

// Guests come in at the gate, and board the ride from its platform.
pub type Terrain = grass | water | tree | ride | gate | platform

// A plot has just one gate and one platform, since the line may cross either without paving.
pub type Feature = Terrain where it is not (:gate | :platform)

pub type Time = day | night

pub data Plot {
  gate: Cell,
  platform: Cell,
  features: Map<Cell, Feature>,
  budget: Size,
  time: Time = :day,
}

pub fn Plot.terrain(self, cell: Cell) -> Terrain {
  if cell == @gate { return :gate }
  if cell == @platform { return :platform }
  @features.get(cell) else :grass
}

// A stroke can run on to either, but neither takes paving or remembers a heading.
pub fn Plot.is_gate_or_platform(self, cell: Cell) -> Bool { cell == @gate or cell == @platform }

pub table Paving | cost: Int {
  path           | 1
  tunnel         | 4
  bridge         | 5
}

// The pieces that stand on a post, and only go on empty grass.
pub table Post | noun: Str | cost: Int {
  lamp         | "lamp"    | 3
  placard      | "placard" | 4
}

// Paving remembers which way it was drawn, and the railings follow that where they have a choice.
pub type Piece =
  | paving(kind: Paving, heading: Direction?)
  | hedge
  | post(Post)
  | spectacle(Spectacle)

pub const hedge_cost = 1

pub fn Piece.cost(self) -> Int {
  match self {
    :paving(kind, _) => kind.cost
    :hedge => hedge_cost
    :post(post) => post.cost
    :spectacle(spectacle) => spectacle.cost
  }
}

table can_stand_on(piece: Piece, terrain: Terrain) -> Bool {
  _                   | :grass => true
  :paving(:bridge, _) | :water => true
  _                   | _      => false
}

pub type Refusal =
  | bad_ground(Terrain)
  | too_dear(short_by: Int)
  | already_built(Spectacle)
  | reroutes_line
  | shortens_line
  | not_empty_grass(Post)

pub type Park { pub readonly plot: Plot, pub readonly pieces: Map<Cell, Piece> }
  claim @pieces.values().sum(piece => piece.cost()) <= @plot.budget
  claim every cell, piece in @pieces { can_stand_on(piece, @plot.terrain(cell)) }
  // Guests tell spectacles apart by their kind, so a second of one kind would surprise nobody.
  claim every cell, piece in @pieces {
    every other, twin in @pieces {
      if piece is :spectacle(_) and twin == piece { other == cell }
    }
  }

pub fn Park.new(take plot: Plot) -> Park { Park { plot, pieces: Map() } }

// The same park on a larger budget, for trying out what the player can't afford yet.
pub fn Park.with_more_coins(self, coins: Size) -> Park {
  Park { plot: Plot { ..@plot, budget: @plot.budget + coins }, pieces: @pieces }
}

pub fn Park.coins_left(self) -> Int {
  claim result >= 0
  claim result + @pieces.values().sum(piece => piece.cost()) == @plot.budget

  @plot.budget - @pieces.values().sum(piece => piece.cost())
}

pub fn Park.paving(self, cell: Cell) -> Paving? {
  if @pieces.get(cell) is some(:paving(kind, _)) { kind } else { none }
}

pub fn Park.heading(self, cell: Cell) -> Direction? {
  if @pieces.get(cell) is some(:paving(_, heading)) { heading } else { none }
}

// The cell that this tile's heading leads to. It's none if there's no heading, or no tile.
pub fn Park.points_to(self, cell: Cell) -> Cell? { cell.step(try @heading(cell)) }

pub fn Park.find(self, spectacle: Spectacle) -> Cell? {
  claim every cell: Cell {
    (result == cell) == (@pieces.get(cell) == :spectacle(spectacle))
  }

  for cell, piece in @pieces {
    if piece == :spectacle(spectacle) { return cell }
  }

  none
}

// Whatever was in the cell is refunded.
pub fn Park.put(edit self, cell: Cell, piece: Piece) {
  claim if fails { identical(self, old self) } else { @pieces.get(cell) == piece }
  claim every other: Cell {
    other == cell or @pieces.get(other) == (old @pieces).get(other)
  }

  claim identical(@plot, old @plot)

  // Only bad ground, the price or a second of one spectacle can stop it.
  spec coins = old @coins_left() + ((old @pieces).get(cell)?.cost() else 0)
  spec is_second = piece is :spectacle(_)
    and any other, twin in old @pieces { twin == piece and other != cell }

  claim fails == (not can_stand_on(piece, @plot.terrain(cell)) or piece.cost() > coins or is_second)

  terrain = @plot.terrain(cell)
  if not can_stand_on(piece, terrain) { fail Refusal.bad_ground(terrain) }
  if piece is :spectacle(spectacle) and @find(spectacle) is some(home) and home != cell {
    fail Refusal.already_built(spectacle)
  }

  refund = if @pieces.get(cell) is some(replaced) { replaced.cost() } else { 0 }
  short_by = piece.cost() - refund - @coins_left()
  if short_by > 0 { fail Refusal.too_dear(short_by) }
  @pieces[cell] = piece
}

// This does nothing to a cell that isn't paved.
pub fn Park.turn(edit self, cell: Cell, heading: Direction?) {
  kind = @paving(cell) else return
  @put(cell, :paving(kind, heading)) catch _ { panic("turning a tile costs nothing") }
}

pub fn Park.clear(edit self, cell: Cell) { _ = @pieces.swap_remove(cell) }
