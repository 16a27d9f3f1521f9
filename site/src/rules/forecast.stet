// Where along a line each spectacle will first be seen. That's the same for every guest.
import ./grid { Cell }
import ./journey { Journey, Surprise }
import ./line { Line }
import ./sight
import ./spectacle { Spectacle }

// `surprise` is none for a spectacle that nobody will see. Its `beat` is a position in the line.
pub data Reveal { key spectacle: Spectacle, cell: Cell, is_lit: Bool, surprise: Surprise? }

// Sends one guest along the empty line. Those that they never see come last.
pub fn reveals(line: Line) -> List<Reveal> {
  var scout = Journey(:easygoing)
  for position, spot in line.spots { scout.take_in(position, sight.look(line.park, spot, [])) }

  placed = Spectacle.all.filter_map(spectacle => {
    cell = try line.park.find(spectacle)
    is_lit = sight.is_lit(line.park, cell)
    Reveal { spectacle, cell, is_lit, surprise: scout.surprises.get(spectacle) }
  })

  placed.sorted_by(it => it.surprise?.beat else line.spots.size)
}

// How much of the spectacle's wonder gets through.
pub fn Reveal.percent(self) -> Int {
  surprise = @surprise else return 0
  journey.impact(surprise.distance_squared) / (surprise.rivals + 1)
}
