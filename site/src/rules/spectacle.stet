// The small spectacles. A park has at most one of each.

// `wonder` is the lift in mood from a perfect reveal, and `charm` is the lift on each beat that a
// guest stands watching it. Both are in tenths of a point.
pub table Spectacle | title: Str | noun: Str          | cost: Int | wonder: Int | charm: Int {
  gnome             | "Gnome"    | "gnome"            | 8         | 90          | 1
  balloons          | "Balloons" | "balloon cart"     | 12        | 120         | 2
  fountain          | "Fountain" | "fountain"         | 16        | 110         | 6
  windmill          | "Windmill" | "windmill"         | 18        | 150         | 4
  juggler           | "Juggler"  | "juggler"          | 22        | 130         | 9
  octopus           | "Octopus"  | "drumming octopus" | 26        | 180         | 7
  dragon            | "Dragon"   | "topiary dragon"   | 28        | 240         | 2
  volcano           | "Volcano"  | "pocket volcano"   | 36        | 280         | 5
}
