// One ball. The same code moves the whole shot on the GPU, and traces single paths on the CPU.
import math { pi }
import shading { Vec2, vec2 }
import ./course { Course, Hit }
import ./tally { Place, on_table }
import ./timetable { Leg, Tick, last_tick, to_meters, to_ticks }

// A ball that has more bounces due than this, as in a sharp corner, waits at the cushion and makes
// up the rest in the next step.
pub const most_bounces_a_step = 64

// A ball is on a leg that begins at `from`, and ends with `hit`. `heading` has a length of 1.
// `mark` is where the bounce that began the leg goes on the bounce map, from (0, 0) to (1, 1).
pub type Ball {
  pub readonly from: Vec2,
  pub readonly heading: Vec2,
  pub readonly leg: Leg,
  hit: Hit,
  pub readonly mark: Vec2? = none,
  pub readonly place: Place = on_table,
}

// The length of `toward` makes no difference. That matters because a GPU's sines and cosines are
// rough enough to put a ball inside a post.
pub fn Ball.strike(course: Course, from: Vec2, toward: Vec2, now: Tick = 0) -> Ball {
  heading = toward / toward.length()
  hit = course.first_hit(from, heading)
  Ball { from, heading, leg: Leg.starting(now, to_ticks(hit.distance)), hit }
}

pub fn Ball.position(self, now: Tick) -> Vec2 { @from + @heading * to_meters(@leg.covered(now)) }

// Where this leg ends.
pub fn Ball.target(self) -> Vec2 { @from + @heading * to_meters(@leg.length) }

pub fn Ball.is_rolling(self) -> Bool { @place == on_table }

// Makes the bounces that are due by now.
pub fn Ball.roll(edit self, course: Course, now: Tick, most_bounces: Size = most_bounces_a_step) {
  for _ in 0..most_bounces {
    if not @is_rolling() or @leg.end() > now { return }

    @place = @hit.place
    if not @is_rolling() { return }

    (@from, @heading) = (@target(), reflect(@heading, @hit.normal))
    lean = @heading.cross(@hit.normal).atan2(@heading.dot(@hit.normal))
    @mark = vec2(@hit.rim, 0.5 - lean / pi)
    @hit = course.first_hit(@from, @heading)
    @leg = @leg.next(to_ticks(@hit.distance))
  }
}

// Goes on by this many bounces, however long they take.
pub fn Ball.skip(edit self, course: Course, bounces: Size) { @roll(course, last_tick, bounces) }

// Sends the ball back the way that it came, from where it is now.
pub fn Ball.turn_back(edit self, course: Course, now: Tick) {
  if not @is_rolling() { return }
  self = Ball {
    ..Ball.strike(course, @position(now), -@heading, min(now, @leg.end())),
    mark: @mark,
  }
}

// The heading is scaled again at each bounce, so that rounding never builds up in its length.
fn reflect(heading: Vec2, normal: Vec2) -> Vec2 {
  turned = heading - normal * (2 * heading.dot(normal))
  turned / turned.length()
}
