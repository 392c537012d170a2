import ./framing

// A pocket anywhere on the table, of any size that it can have. Small steps are drawn more often,
// so many of them are crowded together.
data Cut { x: i8, y: i8, size: u8 }
type Cuts = List<Cut> where it.size <= 8

fn pockets_of(cuts: Cuts) -> List<Disc> {
  cuts.map(cut => Disc {
    center: vec2(F32(cut.x % 33), F32(cut.y % 24)) * 0.05,
    radius: 0.04 + F32(cut.size % 77) / 100,
  })
}

test "a count is in its own pocket or nearest to it, and is in the picture" (cuts: Cuts) {
  pockets = pockets_of(cuts)
  for k, pocket in pockets {
    at = place_of_count(pockets, k)
    expect at.x.abs() < framing.shown.x / 2 and at.y.abs() < framing.shown.y / 2
    own = pocket.distance_to(at)
    for j, other in pockets { expect j == k or own < 0 or own < other.distance_to(at) }
  }
}

test "two counts are at least 0.2 m apart, unless their pockets' centers aren't" (cuts: Cuts) {
  pockets = pockets_of(cuts)
  for k, pocket in pockets {
    for j, other in pockets[..k] {
      apart = (place_of_count(pockets, k) - place_of_count(pockets, j)).length()
      expect apart > min((pocket.center - other.center).length(), 0.2) - 0.0001
    }
  }
}
