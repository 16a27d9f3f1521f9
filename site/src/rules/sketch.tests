// A save holds no line, so a change to the railings could reroute parks that people have built.
// These answers were recorded from the program that made those saves.
import random
import ./helpers { day_of, winner }
import ./railings
import ./report
import ./venue { Venue }

test "saved parks keep their scores" {
  expect Venue.all.map(place => report.of(day_of(place, winner(place))).queue_mood else 0)
    == [91, 89, 82]
}

test "saved parks keep their lines, however muddled their strokes are" {
  var rng = random.new(1), steps = 0, checksum = 0
  for round in 0..300 {
    place = Venue.all[round % 3]
    var saved = write(build(place.plot(), winner(place))).into_bytes()
    for _ in 0..rng.below(40) {
      index = rng.below(saved.size)
      if saved[index] != '\n' { saved[index] = ">v<^+eswnoESWNO"[rng.below(15)] }
    }

    for spot in railings.join(build(place.plot(), saved.utf8_lossy())).spots {
      code = (spot.cell.y * grid.columns + spot.cell.x) * 4 + Int(spot.level)
      checksum = (checksum * 617 + code) % 1_000_000_007
      steps += 1
    }
  }

  expect (steps, checksum) == (9081, 166435006)
}
