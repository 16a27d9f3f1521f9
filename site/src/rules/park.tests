import ./helpers { at, park_of }

test "a second of one spectacle is refused, and the first stays where it is" {
  var park = park_of("G1..P")
  expect park.put(at(2, 0), :spectacle(:gnome)) fails Refusal.already_built(:gnome)
  expect park == park_of("G1..P")
  expect park.put(at(1, 0), :spectacle(:gnome)) succeeds
  expect park.put(at(2, 0), :spectacle(:balloons)) succeeds
  expect park == park_of("G12.P")
}
