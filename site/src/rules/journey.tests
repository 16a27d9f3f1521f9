import ./helpers { at }

fn seeing(spectacle: Spectacle, distance_squared: Int) -> Sighting {
  Sighting { spectacle, distance_squared }
}

// Walks a guest past these views, one step for each.
fn walk(views: [View], temperament: Temperament = :easygoing) -> Journey {
  var journey = Journey(temperament)
  for position, view in views { journey.take_in(position, view) }
  journey
}

fn wonders(journey: Journey) -> List<Int> { journey.beats.map(beat => beat.feelings.wonder) }

test "a spectacle surprises once, even if it's lost from view and found again" {
  dragon = View { spectacles: [seeing(:dragon, 1)] }
  expect wonders(walk([dragon, dragon, View {}, dragon])) == [240, 0, 0, 0]
}

test "a far glimpse spoils the surprise" {
  far = View { spectacles: [seeing(:dragon, 16)] }
  expect wonders(walk([far, View { spectacles: [seeing(:dragon, 1)] }])) == [72, 0]
}

test "spectacles that appear together share the surprise" {
  both = View { spectacles: [seeing(:gnome, 1), seeing(:dragon, 1)] }
  expect wonders(walk([both])) == [45 + 120]
  expect wonders(walk([View { spectacles: [seeing(:gnome, 1)] }, both])) == [90, 240]
}

test "a glimpse of the crowd hurts most at first, and two people don't hurt at all" {
  views = [2, 7, 7, 0, 3].map(count => View { people_ahead: count })
  expect walk(views, :critic).beats.map(beat => beat.feelings.crowd) == [0, -45, -5, 0, -9]
}

test "the ride only counts as progress when it's nearer than ever" {
  views = [9, 16, 9, 4].map(distance => View { ride_distance_squared: distance })
  expect walk(views).beats.map(beat => beat.feelings.progress) == [18, 3, 3, 18]
}

test "standing still is dull, unless there's something near to watch" {
  var journey = walk([View {}])
  journey.take_in(0, View {})
  journey.take_in(0, View { lighting: :tunnel })
  expect journey.beats.map(beat => Int(beat.mood)) == [501, 497, 489]

  for distance in [5, 8] {
    journey.take_in(0, View { spectacles: [seeing(:juggler, distance)] })
  }

  expect journey.beats[3..].map(beat => beat.feelings.diversion) == [9, 0]
}

test "a guest weighs the whole wait against the ride, and a tie goes to the ride" {
  windmill = View { spectacles: [seeing(:windmill, 1)] }
  expect walk([View {}, windmill]).average_mood() == (501 + 652) / 2
  expect not walk([View {}, windmill]).prefers_queue()
  expect walk([windmill, View {}]).prefers_queue()

  tied = walk([View { spectacles: [seeing(:balloons, 4)] }, View { ride_distance_squared: 1 }])
  expect tied.average_mood() == 604 and not tied.prefers_queue()
}

test "even the faintest surprise is felt" {
  all_far_off = View { spectacles: Spectacle.all.map(spectacle => seeing(spectacle, 49)) }
  trip = walk([all_far_off], each(Temperament.all))
  expect trip.surprises.size == 8 and trip.surprises.all((_, surprise) => surprise.joy > 0)
}

test "a surprise fades with distance in four bands" {
  joys = [1, 2, 4, 5, 8, 10, 13].map(
    distance => wonders(walk([View { spectacles: [seeing(:dragon, distance)] }]))[0]
  )
  expect joys == [240, 240, 192, 192, 132, 132, 72]
}

test "each temperament feels wonder, a crowd and the dark by its own measure" {
  // An ordinary guest would feel 240, -90 and -4, and 2 more would fade.
  view = View { spectacles: [seeing(:dragon, 1)], people_ahead: 12, lighting: :tunnel }
  felt = Temperament.all.map(temperament => walk([view], temperament).beats[0].feelings)
  expect felt.map(it => it.wonder) == [240, 312, 240, 180, 264]
  expect felt.map(it => it.crowd) == [-63, -54, -144, -90, -90]
  expect felt.map(it => it.tedium) == [-6, -8, -4, -6, -7]
}

test "a guest who's standing watches the most charming spectacle that's near" {
  view = View { spectacles: [seeing(:gnome, 1), seeing(:fountain, 4), seeing(:juggler, 8)] }
  var journey = walk([view])
  journey.take_in(0, view)
  expect journey.beats.map(beat => beat.feelings.diversion) == [0, 6]
}

test "a placard is five points of progress for every temperament, on top of the step's own" {
  placard = View { placards: [at(0, 0)] }
  trip = walk([placard, placard, View {}, placard], each(Temperament.all))
  expect trip.beats.map(beat => beat.feelings.progress) == [53, 3, 3, 3]
  expect trip.beats[0].mood == 551 and trip.surprises.is_empty()
}

test "placards that come together each count, but only up to the third" {
  views = [[0, 1], [2, 3], [3, 4]].map(xs => View { placards: xs.map(x => at(x, 0)) })
  expect walk(views).beats.map(beat => beat.feelings.progress) == [103, 53, 3]
}
