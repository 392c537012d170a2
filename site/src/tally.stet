// Where the balls are. Every ball is counted, and neither total is worked out from the other.

pub const shot_size = 100_000
pub const most_pockets = 8

// Pockets are numbered from 1, and 0 is the table.
pub type Place = u32 where it <= most_pockets
pub const on_table: Place = 0

// `counts` has the number of balls in each Place.
pub type Tally { counts: List<Int> }
  claim @counts.size == most_pockets + 1
  claim every count in @counts { count >= 0 }
  claim @counts.sum() == shot_size

// The tally at the moment of the strike.
pub fn Tally.new() -> Tally {
  claim result.rolling() == shot_size

  Tally { counts: [shot_size] + List.filled(most_pockets, 0) }
}

// `places` has an item for each ball of the shot.
pub fn Tally.of(places: [Place]) -> Tally {
  require places.size == shot_size
  claim every place: Place { result.at(place) == places.count(other => other == place) }

  var counts = List.filled(most_pockets + 1, 0)
  for place in places { counts[Int(place)] += 1 }
  Tally { counts }
}

pub fn Tally.at(self, place: Place) -> Int { @counts[Int(place)] }

pub fn Tally.rolling(self) -> Int { @at(on_table) }

pub fn Tally.pocketed(self) -> Int {
  claim @rolling() + result == shot_size
  claim 0 <= result <= shot_size

  @counts[1..].sum()
}

test "each ball is counted in its own place" {
  var places = List<Place>.filled(shot_size, on_table)
  (places[0], places[5], places[shot_size - 1]) = (1, 8, 8)
  tally = Tally.of(places)
  expect (tally.rolling(), tally.pocketed()) == (99_997, 3)
  expect (tally.at(1), tally.at(2), tally.at(8)) == (1, 0, 2)
}
