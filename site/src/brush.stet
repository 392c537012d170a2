// The stroke that the person has brushed on the bounce map.
import shading { Vec2, vec2 }

// A stroke gains a point each time that the brush has moved this far, up to a limit.
const spacing: F32 = 0.01
const most_points = 1000

// Its points run from (0, 0) to (1, 1) across the map.
pub var stroke: List<Vec2> = []

// This tells a new stroke from the last, even if it begins at the same point.
pub var strokes_begun = 0

pub fn begin(point: Vec2) {
  @stroke = [on_map(point)]
  @strokes_begun += 1
}

pub fn extend(point: Vec2) {
  last = @stroke.last() else return
  if (on_map(point) - last).length() >= spacing and @stroke.size < most_points {
    @stroke.push(on_map(point))
  }
}

// For the arrow keys, which move a single dab, or else draw the stroke on.
pub fn nudge(offset: Vec2, draws_on: Bool) {
  to = (@stroke.last() else vec2(0.5, 0.5)) + offset
  if draws_on and not @stroke.is_empty() { extend(to) } else { begin(to) }
}

pub fn clear() { @stroke = [] }

fn on_map(point: Vec2) -> Vec2 { point.max(Vec2.zero()).min(vec2(1, 1)) }
