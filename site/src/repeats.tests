const first = Departure { x: 0, y: 0, direction: 40 }
const elsewhere = Departure { x: 500_000, y: 0, direction: 180_000 }

fn period_ending(x: Coordinate, y: Coordinate, direction: Direction) -> Size? {
  period([first, elsewhere, Departure { x, y, direction }])
}

// In both of these, a unit is kept in hand for rounding.
test "the position has to be within a millimeter, as the crow flies" {
  expect period_ending(599, -799, 40) == 2
  expect period_ending(600, -799, 40) is none and period_ending(599, -800, 40) is none
}

test "the direction has to be within a tenth of a degree, on either side of zero" {
  expect period_ending(0, 0, 139) == 2 and period_ending(0, 0, 359_941) == 2
  expect period_ending(0, 0, 140) is none and period_ending(0, 0, 359_940) is none
}

test "the first return counts, and a path with no second bounce has none" {
  expect period([first, elsewhere, first, elsewhere, first]) == 2
  expect period([first]) is none and period([]) is none
}
