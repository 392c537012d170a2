// Where each pocket's count is written.
import shading { Vec2, vec2 }
import ./disc { Disc }

// The middle of a count is this far outside its pocket.
const gap: F32 = 0.1

pub fn place_of_count(pockets: [Disc], index: Size) -> Vec2 {
  pocket = pockets[index]
  pocket.center - direction_from_middle(pocket.center) * (pocket.radius + gap)
}

// A pocket's count is written on the side where there's cloth. It goes below one that's near the
// middle.
fn direction_from_middle(point: Vec2) -> Vec2 {
  if point.length() < 0.3 { vec2(0, -1) } else { point / point.length() }
}
