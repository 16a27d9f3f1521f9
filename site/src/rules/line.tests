import ./helpers { at, park_of, spot }

// Whether a line through this drawing takes each of these steps in turn.
fn takes(drawing: Str, steps: [Spot]) -> List<Bool> {
  var line = Line(park_of(drawing)), taken = List<Bool>()
  for step in steps { taken.push(line.extend(step)) }
  taken
}

test "a line won't step on grass, leap a cell, cut a corner or take the wrong level" {
  steps = [spot(0, 1), spot(2, 0), spot(1, 1), spot(1, 0, :tunnel), spot(1, 0)]
  expect takes("G++\n.+P", steps) == [false, false, false, false, true]
}

test "a line won't close a loop" {
  expect takes("G+\n++\nP", [spot(1, 0), spot(1, 1), spot(0, 1), spot(0, 0)])
    == [true, true, true, false]
}

test "a line won't turn round and go under the bridge that it has just left" {
  expect takes("GO+\n.P", [spot(1, 0, :deck), spot(2, 0), spot(1, 0, :beneath)])
    == [true, true, false]
}

test "the way beneath a bridge doesn't lead on to another bridge" {
  expect takes("GOOP", [spot(1, 0, :beneath), spot(2, 0, :deck), spot(2, 0, :beneath)])
    == [true, false, false]
  expect takes("GOOP", [spot(1, 0, :deck), spot(2, 0, :beneath), spot(2, 0, :deck)])
    == [true, false, true]
}

test "nobody walks beneath a bridge that's over water" {
  var park = park_of("G~P")
  park.put(at(1, 0), :paving(:bridge, none))
  var line = Line(park)
  expect not line.extend(spot(1, 0, :beneath))
  expect line.extend(spot(1, 0, :deck))
}
