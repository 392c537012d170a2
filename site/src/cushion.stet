// One cushion, which is an arc of a conic. So a table can be a true ellipse, a parabola or a
// polygon, and a quadratic equation says where a ball meets it. Lengths are in meters, and y runs
// down.
import shading { Vec2, sqrt }

// Each cushion reaches this fraction past its ends, so that rounding leaves no gap at a joint.
const overlap: F32 = 0.0001

// The arc leaves `start` toward `control`, and comes to `end` from it. It's part of an ellipse if
// `weight` is below 1, and of a parabola at 1. Cushions run clockwise around their table.
pub data Cushion { start: Vec2, control: Vec2, end: Vec2, weight: F32 }

// t runs from 0 at the start to 1 at the end.
pub fn Cushion.point(self, t: F32) -> Vec2 {
  pull = (@control - @start) * (2 * @weight * t * (1 - t)) + (@end - @start) * (t * t)
  @start + pull / @total_weight(t)
}

fn Cushion.total_weight(self, t: F32) -> F32 { 1 + 2 * (@weight - 1) * t * (1 - t) }

// How fast the point moves as t grows.
fn Cushion.tangent(self, t: F32) -> Vec2 {
  along = (@control - @start) * (@weight * (1 - t) * (1 - t))
    + (@end - @start) * (t * (1 - t))
    + (@end - @control) * (@weight * t * t)
  along * (2 / @total_weight(t).powi(2))
}

// The direction that points straight into the table.
pub fn Cushion.normal(self, t: F32) -> Vec2 { @tangent(t).perpendicular().normalize_or_zero() }

// The length from the start to t, by Gauss's rule for three points.
pub fn Cushion.length_to(self, t: F32) -> F32 {
  outer = @tangent(t * 0.1127017).length() + @tangent(t * 0.8872983).length()
  (outer * 5 + @tangent(t * 0.5).length() * 8) * t / 18
}

// The t at which a line goes out of the table through this cushion. Where it comes in is left out,
// so a ball never meets the spot that it has just bounced off.
pub fn Cushion.exit(self, from: Vec2, heading: Vec2) -> F32? {
  // The arc's distance from the line is in proportion to a(1 - t)² + 2bt(1 - t) + ct².
  a = heading.cross(@start - from)
  b = heading.cross(@control - from) * @weight
  c = heading.cross(@end - from)
  discriminant = b * b - a * c
  if discriminant <= 0 { return none }

  // The root divides the arc in this ratio. Of its two forms, one never loses digits.
  root = sqrt(discriminant)
  (before, after) = if b >= 0 { (-a, root + b) } else { (root - b, c) }
  whole = before + after
  if whole <= 0 or min(before, after) < -overlap * whole { return none }
  before / whole
}
