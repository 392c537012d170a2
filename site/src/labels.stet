// Where each pocket's count is written.
import shading { Vec2, vec2 }
import ./disc { Disc }

// The middle of a count that's beside its pocket is this far from it, and `clearance` from any
// other.
const gap: F32 = 0.1
const clearance: F32 = 0.3

// A count goes beside its pocket if there's room, since a cushion's handle may be in the center.
pub fn place_of_count(pockets: [Disc], index: Size) -> Vec2 {
  pocket = pockets[index]
  beside = pocket.center - direction_from_middle(pocket.center) * (pocket.radius + gap)
  others = pockets[..index] + pockets[index + 1..]
  if others.all(other => other.distance_to(beside) >= clearance) { beside } else { pocket.center }
}

// There's cloth on the side toward the middle. A count goes below a pocket that's near the middle.
fn direction_from_middle(point: Vec2) -> Vec2 {
  if point.length() < 0.3 { vec2(0, -1) } else { point / point.length() }
}
