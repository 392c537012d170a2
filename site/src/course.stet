// Everything that a ball can run into, and the search for what it runs into first.
import math { tau }
import shading { Vec2, fract }
import ./cushion { Cushion }
import ./disc { Disc }
import ./tally { Place, most_pockets, on_table }

// A ball turns this far short of what it hits. That's many times the rounding of a position, so
// it's never left on the wrong side.
const skin: F32 = 0.000002

// The rim is every surface that balls bounce off, laid end to end: the cushions and then the posts.
// `rim_offsets` has the distance along it at which each begins, and last its whole length.
pub type Course {
  pub readonly cushions: List<Cushion>,
  pub readonly posts: List<Disc>,
  pub readonly pockets: List<Disc>,
  pub readonly rim_offsets: List<F32>,
}
  claim @rim_offsets.size == @cushions.size + @posts.size + 1
  claim @pockets.size <= most_pockets

// What a ball meets after `distance`. `normal` points back into the open, `rim` runs from 0 to 1
// along the rim, and `place` is where the ball is afterward.
pub data Hit { distance: F32, normal: Vec2, rim: F32 = 0, place: Place = on_table }

pub fn Course.new(cushions: [Cushion], posts: [Disc] = [], pockets: [Disc] = []) -> Course {
  require pockets.size <= most_pockets

  lengths = cushions.map(cushion => cushion.length_to(1)) + posts.map(post => post.radius * tau)
  rim_offsets = List.filled_by(lengths.size + 1, k => math.sum(lengths[..k]))
  Course { cushions, posts, pockets, rim_offsets }
}

pub fn Course.rim_length(self) -> F32 { @rim_offsets[@rim_offsets.size - 1] }

pub fn Course.first_hit(self, from: Vec2, heading: Vec2) -> Hit {
  var first = Hit { distance: F32.max_value(), normal: -heading }
  for k, cushion in @cushions {
    t = cushion.exit(from, heading) else continue
    (distance, normal) = (heading.dot(cushion.point(t) - from), cushion.normal(t))
    if is_ahead(distance, heading, normal) and distance < first.distance {
      first = Hit { distance, normal, rim: @rim_offsets[k] + cushion.length_to(t) }
    }
  }

  // Only a ball that's wedged in the very tip of a corner sees no cushion, and it turns back.
  if first.distance == F32.max_value() { first.distance = 0 }

  for k, post in @posts {
    distance = post.entry(from, heading) else continue
    normal = (from + heading * distance - post.center).normalize_or_zero()
    if is_ahead(distance, heading, normal) and distance < first.distance {
      around = fract(normal.y.atan2(normal.x) / tau) * tau * post.radius
      first = Hit { distance, normal, rim: @rim_offsets[@cushions.size + k] + around }
    }
  }

  for k, pocket in @pockets {
    distance = pocket.entry(from, heading) else continue
    if is_ahead(distance, heading, -heading) and distance < first.distance {
      first = Hit { distance, normal: -heading, place: Place(k + 1) }
    }
  }

  steepness = max(-heading.dot(first.normal), skin)
  Hit { ..first, distance: first.distance - skin / steepness, rim: first.rim / @rim_length() }
}

// In a corner, rounding can put a ball a hair beyond the surface that it's about to meet.
fn is_ahead(distance: F32, heading: Vec2, normal: Vec2) -> Bool {
  distance > -0.0001 and distance * heading.dot(normal) < skin / 4
}
