// The three plots that can be played.
import ./park { Park, Plot, Time }
import ./sketch

// `target` is the average mood, out of 100, that earns the third star by day.
pub table Venue | title: Str | ride: Str | budget: Size | guest_count: Size | target: Int
    | night_target: Int {
  green   | "Teacup Green"      | "Teacup"    | 240 | 24 | 80 | 86
  creek   | "Molehill Creek"    | "Molehill"  | 220 | 28 | 78 | 84
  orchard | "Wee Wheel Orchard" | "Wee Wheel" | 170 | 32 | 72 | 78
}

pub fn Venue.target_at(self, time: Time) -> Int {
  if time == :day { @target } else { @night_target }
}

// The name that a park and its stars are saved under.
pub table save_key(venue: Venue, time: Time) -> Str {
  :green   | :day   => "green"
  :green   | :night => "green-night"
  :creek   | :day   => "creek"
  :creek   | :night => "creek-night"
  :orchard | :day   => "orchard"
  :orchard | :night => "orchard-night"
}

pub proof fn no_save_replaces_another(a: (Venue, Time), b: (Venue, Time)) {
  claim a == b or save_key(a.0, a.1) != save_key(b.0, b.1)
}

pub table brief(venue: Venue, time: Time) -> Str {
  :green   | :day   => "The last manager left a cattle pen with a view of everything. Hide the crowd, and save some surprises."
  :creek   | :day   => "The world's gentlest coaster is across the water, and a bridge shows guests more than you'd like."
  :orchard | :day   => "Money is short and the crowd is large. The trees hide things for free."
  :green   | :night => "The dark hides the crowd, but it hides the spectacles too. Light what's worth seeing."
  :creek   | :night => "Even from a bridge, guests only see what's lit. Choose what they'll find across the water."
  :orchard | :night => "Money is short, and lamps aren't free. The trees cast shadows, and the volcano brings its own light."
}

const green = """
  T.T.........RR
  ......>>>>>PRR
  .~~...^<<<<...
  .~~...>>>>^.3.
  ......^<......
  .4.....^.....T
  ..>>>>>N>>v...
  ..^###.^..s...
  ..n.1#.^<<<...
  T.^...........
  ..G.........T.
  """

const creek = """
  T......~...RR.
  T......~...RR.
  .......~~..P..
  ........~.....
  ........~....T
  .......~~.....
  ......~~......
  ......~.......
  ......~~......
  .......~......
  .G.....~....TT
  """

const orchard = """
  RR...T....T...
  RRP.........T.
  .......T......
  ..T.......T...
  .....T........
  T.......T...T.
  ...T..........
  ......T...~~..
  .T........~~..
  ....T...T.....
  ...........G..
  """

table drawing(venue: Venue) -> Str {
  :green   => green
  :creek   => creek
  :orchard => orchard
}

pub fn Venue.plot(self, time: Time = :day) -> Plot {
  land = sketch.read_plot(drawing(self), @budget) else panic("a venue needs a gate and a platform")
  Plot { ..land, time }
}

// The park as the player first finds it.
pub fn Venue.starter(self, time: Time = :day) -> Park { sketch.build(@plot(time), drawing(self)) }
