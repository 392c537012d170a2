// Where a ball would bounce on a perfect table. The balls that are drawn use F32s and turn 2 µm
// short of each cushion, and an unstable path can magnify that to millimeters. This uses F64s and
// turns right at the cushion, which would be too slow for a GPU.
import vectors { Vec2, vec2 }
import ./course { Course }
import ./cushion { Cushion }
import ./disc { Disc }

// Rounding leaves no gap at a joint that's wider than this.
const hair = 1e-10

pub data Ray { from: Vec2<F64>, heading: Vec2<F64> }

data Meeting { distance: F64, normal: Vec2<F64> }

pub fn Ray.new(from: Vec2<F32>, aim: F32) -> Ray {
  Ray { from: from.to_f64(), heading: vec2(F64(aim).cos(), F64(aim).sin()) }
}

// The ball as it leaves each bounce, until there are `count` or it's pocketed. Each leg is first
// moved `jolt` meters to its right.
pub fn bounces(course: Course, take ray: Ray, count: Size, jolt: F64) -> List<Ray> {
  var found = List<Ray>()
  for _ in 0..count {
    ray = next_bounce(course, ray, jolt) else break
    found.push(ray)
  }

  found
}

fn next_bounce(course: Course, ray: Ray, jolt: F64) -> Ray? {
  line = Ray { ..ray, from: ray.from + ray.heading.perpendicular() * jolt }
  meetings = course.cushions.filter_map(cushion => line.leave_by(cushion))
    + course.posts.filter_map(post => line.enter(post))
  Meeting { distance, normal } = try meetings.min_by(meeting => meeting.distance.ordered_bits())
  if course.pockets.filter_map(pocket => line.enter(pocket)).any(lip => lip.distance < distance) {
    return none
  }

  Ray {
    from: line.from + line.heading * distance,
    heading: line.heading - normal * (2 * line.heading.dot(normal)),
  }
}

// This solves the same equation as Cushion.exit.
fn Ray.leave_by(self, cushion: Cushion) -> Meeting? {
  (start, control, end) =
    (cushion.start.to_f64() - @from, cushion.control.to_f64() - @from, cushion.end.to_f64() - @from)
  weight = F64(cushion.weight)
  (a, b, c) = (@heading.cross(start), @heading.cross(control) * weight, @heading.cross(end))
  if b * b <= a * c { return none }

  root = (b * b - a * c).sqrt()
  (before, after) = if b >= 0 { (-a, root + b) } else { (root - b, c) }
  if before + after <= 0 or min(before, after) < -hair * (before + after) { return none }

  (t, u) = (before / (before + after), after / (before + after))
  point = (start * (u * u) + control * (2 * weight * t * u) + end * (t * t))
    / (u * u + 2 * weight * t * u + t * t)
  along = (control - start) * (weight * u * u)
    + (end - start) * (t * u)
    + (end - control) * (weight * t * t)
  if @heading.dot(point) < -hair { return none }
  Meeting { distance: @heading.dot(point), normal: along.perpendicular().normalize_or_zero() }
}

fn Ray.enter(self, disc: Disc) -> Meeting? {
  (center, radius) = (disc.center.to_f64() - @from, F64(disc.radius))
  aside = @heading.cross(center)
  if aside.abs() >= radius { return none }

  distance = @heading.dot(center) - (radius * radius - aside * aside).sqrt()
  if distance < -hair { return none }
  Meeting { distance, normal: (@heading * distance - center).normalize_or_zero() }
}
