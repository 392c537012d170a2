// Questions about a closed ring of points.
import shading { Vec2, saturate, sqrt }

// How far a point is outside the ring. It's negative inside.
pub fn signed_distance(ring: [Vec2], point: Vec2) -> F32 {
  var previous = ring.last() else return F32.max_value()
  var nearest = F32.max_value(), is_inside = false
  for next in ring {
    nearest = min(nearest, offset_from_segment(previous, next, point).length_squared())

    // A point is inside if a line from it to the right crosses the ring an odd number of times.
    straddles = (previous.y > point.y) != (next.y > point.y)
    is_to_the_right = ((next - previous).cross(point - previous) > 0) == (next.y > previous.y)
    if straddles and is_to_the_right { is_inside = not is_inside }
    previous = next
  }

  if is_inside { -sqrt(nearest) } else { sqrt(nearest) }
}

// The way to a point from the nearest place on a segment.
pub fn offset_from_segment(start: Vec2, end: Vec2, point: Vec2) -> Vec2 {
  along = (point - start).dot(end - start) / max((end - start).length_squared(), 1e-12)
  point - start.mix(end, saturate(along))
}

// It's positive if the ring runs clockwise on the screen.
pub fn area(ring: [Vec2]) -> F32 {
  var twice: F32 = 0
  for k, point in ring { twice += point.cross(ring[(k + 1) % ring.size]) }
  twice / 2
}

// Whether the ring neither crosses itself nor folds back on itself.
pub fn is_simple(ring: [Vec2]) -> Bool {
  for k, start in ring {
    (end, beyond) = (ring[(k + 1) % ring.size], ring[(k + 2) % ring.size])
    (out, onward) = (end - start, beyond - end)
    if out.length() < 0.001 or out.dot(onward) < -0.95 * out.length() * onward.length() {
      return false
    }

    for other in k + 2..ring.size {
      if do_cross(start, end, ring[other], ring[(other + 1) % ring.size]) { return false }
    }
  }

  true
}

fn do_cross(a: Vec2, b: Vec2, c: Vec2, d: Vec2) -> Bool {
  // The margin keeps rounding from making two pieces of one straight line seem to cross.
  (b - a).cross(c - a) * (b - a).cross(d - a) < -1e-13
    and (d - c).cross(a - c) * (d - c).cross(b - c) < -1e-13
}
