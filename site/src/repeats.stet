// When a path may be called repeating. It's decided in whole numbers.

// Positions are in micrometers, and directions in thousandths of a degree.
pub const position_tolerance = 1000
pub const direction_tolerance = 100
pub const full_turn = 360_000

pub type Coordinate = Int where -10_000_000 <= it <= 10_000_000
pub type Direction = Int where 0 <= it < full_turn

// Where a ball bounced, and the direction in which it left.
pub data Departure { x: Coordinate, y: Coordinate, direction: Direction }

// The rule in the words of the page: within 1 mm and 0.1°, on either side of a full turn.
spec fn is_within_tolerance(dx: Int, dy: Int, turned: Int) -> Bool {
  dx * dx + dy * dy <= 1000 * 1000
    and (-100 <= turned <= 100 or turned >= 360_000 - 100 or turned <= 100 - 360_000)
}

// Within the tolerances, with a unit to spare for rounding.
spec fn is_back(first: Departure, later: Departure) -> Bool {
  (dx, dy) = ((later.x - first.x).abs() + 1, (later.y - first.y).abs() + 1)
  turned = later.direction - first.direction
  is_within_tolerance(dx, dy, turned - 1) and is_within_tolerance(dx, dy, turned + 1)
}

fn Departure.is_near(self, other: Departure) -> Bool {
  (dx, dy) = ((other.x - @x).abs() + 1, (other.y - @y).abs() + 1)
  turned = (other.direction - @direction).abs()
  dx * dx + dy * dy <= position_tolerance * position_tolerance
    and min(turned, full_turn - turned) + 1 <= direction_tolerance
}

// The fewest bounces after which a path is back at its first, and is leaving it the same way.
pub fn period(path: [Departure]) -> Size? {
  claim if result is some(bounces) { 1 <= bounces < path.size and is_back(path[0], path[bounces]) }
  claim every k in 1..(result else path.size) { not is_back(path[0], path[k]) }

  for bounces in 1..path.size {
    if path[0].is_near(path[bounces]) { return bounces }
  }

  none
}

// A path that only crosses itself, or only runs parallel to itself, is never called repeating.
pub proof fn half_a_return_is_not_enough(path: [Departure]) {
  require every k in 1..path.size {
    1000 <= (path[k].direction - path[0].direction).abs() <= 359_000
      or (path[k].x - path[0].x).abs() > 1000
      or (path[k].y - path[0].y).abs() > 1000
  }

  claim period(path) is none
}

// Two bounces were each rounded by up to half a unit, so they may have been up to a unit further
// apart than they seem. However that went, a path that's called repeating is within the tolerances.
pub proof fn rounding_hides_no_miss(
  path: [Departure],
  hidden_x: Int,
  hidden_y: Int,
  hidden_turn: Int,
) {
  require -1 <= hidden_x <= 1 and -1 <= hidden_y <= 1 and -1 <= hidden_turn <= 1
  claim if period(path) is some(k) {
    is_within_tolerance(
      path[k].x - path[0].x + hidden_x,
      path[k].y - path[0].y + hidden_y,
      path[k].direction - path[0].direction + hidden_turn,
    )
  }
}
