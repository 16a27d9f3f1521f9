import ../rules/guest { Status }
import ../rules/sight { Sighting, View }

const dragon = View { spectacles: [Sighting { spectacle: :dragon, distance_squared: 1 }] }

fn look_after(views: [View], status: Status = :waiting) -> Look {
  var journey = Journey(:easygoing)
  for position, view in views { journey.take_in(position, view) }
  look_of(Guest { number: 0, name: "Mabel", status, journey })
}

test "a face shows the moment's mood in the line, and the whole wait's afterward" {
  expect look_after([View {}, dragon]).mood == 742
  expect look_after([View {}, dragon], :finished).mood == (501 + 742) / 2
}

test "a bubble shows a surprise, or the size of the crowd, for two beats" {
  expect look_after([dragon, View {}]).reaction == :surprise
  expect look_after([dragon, View {}, View {}]).reaction is none
  expect look_after([View { people_ahead: 9 }, View {}]).reaction == :crowd(9)
  expect look_after([View { people_ahead: 3 }]).reaction is none
}
