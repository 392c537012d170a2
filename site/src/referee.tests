// A slow second opinion on whether a ball keeps the rules. It shares no geometry with the code that
// moves the balls: it cuts each cushion into short straight pieces, in F64s, by the textbook
// formula.
import vectors { Vec2 }
import ./ball { Ball }
import ./course { Course }

const pieces_per_cushion = 200

// In meters. The straight pieces themselves cut inside a tight curve by a part of this.
const slack = 0.0001

pub type Referee { ring: List<Vec2<F64>>, course: Course }

pub fn Referee.new(course: Course) -> Referee {
  var ring = List<Vec2<F64>>()
  for cushion in course.cushions {
    for k in 0..pieces_per_cushion {
      t = F64(k) / pieces_per_cushion
      (a, b, c) = ((1 - t) * (1 - t), 2 * t * (1 - t) * F64(cushion.weight), t * t)
      sum = cushion.start.to_f64() * a + cushion.control.to_f64() * b + cushion.end.to_f64() * c
      ring.push(sum / (a + b + c))
    }
  }

  Referee { ring, course }
}

fn distance_to_segment(start: Vec2<F64>, end: Vec2<F64>, point: Vec2<F64>) -> F64 {
  along = (point - start).dot(end - start) / max((end - start).length_squared(), 1e-30)
  (point - start.mix(end, along.clamp(0, 1))).length()
}

fn Referee.is_at_a_cushion(self, point: Vec2<F64>) -> Bool {
  for k, start in @ring {
    if distance_to_segment(start, @ring[(k + 1) % @ring.size], point) <= slack { return true }
  }

  false
}

pub fn Referee.is_on_the_table(self, point: Vec2<F64>) -> Bool {
  var winding = 0
  for k, start in @ring {
    end = @ring[(k + 1) % @ring.size]
    side = (end - start).cross(point - start)
    if start.y <= point.y < end.y and side > 0 { winding += 1 }
    if end.y <= point.y < start.y and side < 0 { winding -= 1 }
  }

  winding == 1 or @is_at_a_cushion(point)
}

// Whether the whole of a ball's leg is on the table and clear of the posts and pockets, at full
// speed.
pub fn Referee.allows(self, ball: Ball) -> Bool {
  (from, to) = (ball.from.to_f64(), ball.target().to_f64())

  // Between two crossings of the ring, a leg is all inside or all outside.
  var cuts: List<F64> = [0, 1]
  for k, start in @ring {
    end = @ring[(k + 1) % @ring.size]
    if (to - from).cross(start - from) * (to - from).cross(end - from) < 0 {
      cut = (start - from).cross(end - start) / (to - from).cross(end - start)
      if 0 < cut < 1 { cuts.push(cut) }
    }
  }

  cuts.sort()
  for k in 1..cuts.size {
    if not @is_on_the_table(from.mix(to, (cuts[k - 1] + cuts[k]) / 2)) { return false }
  }

  ((to - from).length() - F64(ball.leg.length) / 1e6).abs() < 0.000002
    and (@course.posts + @course.pockets).all(
      disc => distance_to_segment(from, to, disc.center.to_f64()) > F64(disc.radius) - 0.000002
    )
}
