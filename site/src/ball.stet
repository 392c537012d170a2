// One ball. The same code moves the whole shot on the GPU, and traces single paths on the CPU.
import math { pi }
import shading { Vec2, vec2 }
import ./course { Course, Hit }
import ./journey { Journey }
import ./bounce_log { BounceLog }
import ./timetable { Tick, last_tick, ticks_per_meter, to_meters, to_ticks }

// A GPU's loop has to end, so a step allows only so many bounces, and a longer step more. That's
// several times what a ball needs to get out of the crack where a post touches a cushion. One that
// did need more would wait, and make up the rest in later steps.
pub const least_allowance = 20_000

pub fn allowance(step: u32) -> u32 { least_allowance + step / (ticks_per_meter / 250) }

// A ball is on a leg that begins at `from`, and ends with `hit`. `heading` has a length of 1.
pub type Ball {
  pub readonly from: Vec2,
  pub readonly heading: Vec2,
  pub readonly journey: Journey,
  hit: Hit,
  pub readonly bounces: BounceLog = BounceLog(),
}

// The length of `toward` makes no difference. That matters because a GPU's sines and cosines are
// rough enough to put a ball inside a post.
pub fn Ball.strike(course: Course, from: Vec2, toward: Vec2) -> Ball {
  claim result.is_rolling() and result.journey.leg.start == 0

  heading = toward / toward.length()
  hit = course.first_hit(from, heading)
  Ball { from, heading, journey: Journey(to_ticks(hit.distance)), hit }
}

pub fn Ball.position(self, now: Tick) -> Vec2 {
  @from + @heading * to_meters(@journey.leg.covered(now))
}

// Where this leg ends.
pub fn Ball.target(self) -> Vec2 { @from + @heading * to_meters(@journey.leg.length) }

pub fn Ball.is_rolling(self) -> Bool { @journey.is_rolling() }

// Makes the bounces that are due by now.
pub fn Ball.roll(edit self, course: Course, now: Tick, most_bounces: Size = least_allowance) {
  _ = @roll_watching(course, now, most_bounces, _ => false)
}

// The same, and returns whether `is_watched` is true of any of those bounces.
pub fn Ball.roll_watching(
  edit self,
  course: Course,
  now: Tick,
  most_bounces: Size,
  is_watched: pure fn(Vec2) -> Bool,
) -> Bool {
  // A pocketed ball stays just as it is, and so does one that's still on its way.
  claim if not old @journey.is_due(now) { identical(self, old self) }

  // It never gets ahead of the clock, and is only left behind if it has used up all its bounces.
  claim if old @journey.leg.start <= now { @journey.leg.start <= now }
  claim if @journey.is_due(now) { Journey.turn.calls.size == most_bounces }

  // It finishes each leg, and starts the next at that very tick.
  claim before Journey.turn(turning, time, _) { turning.is_due(time) }
  claim never uses Journey.new
  claim if old @journey.is_due(now) and most_bounces == 1 and @is_rolling() {
    @journey.leg.start == old @journey.leg.end()
  }

  var was_seen = false
  for _ in 0..most_bounces {
    if not @journey.is_due(now) { break }
    bounce = @end_leg(course, now) else break
    if is_watched(bounce) { was_seen = true }
  }

  was_seen
}

// Falls, or else bounces and returns where that goes on the bounce map.
fn Ball.end_leg(edit self, course: Course, now: Tick) -> Vec2? {
  @journey.fall(now, @hit.place)
  if not @is_rolling() { return none }

  (@from, @heading) = (@target(), reflect(@heading, @hit.normal))
  lean = @heading.cross(@hit.normal).atan2(@heading.dot(@hit.normal))
  bounce = vec2(@hit.rim, 0.5 - lean / pi)
  @bounces.add(bounce)
  @hit = out_of_slit(course.first_hit(@from, @heading), @heading, @hit.normal)
  @journey.turn(now, to_ticks(@hit.distance))
  bounce
}

// A bounce is the same however late it's noticed, so it doesn't matter where a shot's steps fall.
pub proof fn the_clock_changes_no_bounce(course: Course, ball: Ball, soon: Tick, late: Tick) {
  require ball.journey.is_due(soon) and soon <= late
  claim identical(after_its_leg(course, ball, soon), after_its_leg(course, ball, late))
}

spec fn after_its_leg(course: Course, ball: Ball, now: Tick) -> Ball {
  var rolled = ball
  _ = rolled.end_leg(course, now)
  rolled
}

// Goes on by this many bounces, however long they take.
pub fn Ball.skip(edit self, course: Course, bounces: Size) { @roll(course, last_tick, bounces) }

// Sends the ball back the way that it came, from where it is now.
pub fn Ball.turn_back(edit self, course: Course, now: Tick) {
  claim if not old @is_rolling() { identical(self, old self) }

  // It sets out the opposite way from where it was, and has neither lost nor gained any time.
  claim if old @is_rolling() {
    @is_rolling()
      and identical(@from, old @position(now))
      and identical(@heading, -(old @heading))
      and @journey.leg.start - old @journey.leg.start == old @journey.leg.covered(now)
  }

  if not @is_rolling() { return }
  (@from, @heading) = (@position(now), -@heading)
  @hit = course.first_hit(@from, @heading)
  @journey.turn(now, to_ticks(@hit.distance))
}

// The heading is scaled again at each bounce, so that rounding never builds up in its length.
fn reflect(heading: Vec2, normal: Vec2) -> Vec2 {
  turned = heading - normal * (2 * heading.dot(normal))
  turned / turned.length()
}

// Between two parallel surfaces that are only micrometers apart, legs round down to nothing and a
// ball could rattle for ever. So there the next bounce sends it along the slit, the way that it
// leans.
fn out_of_slit(next: Hit, heading: Vec2, last_normal: Vec2) -> Hit {
  if next.distance > 0.00001 or (next.normal + last_normal).length() > 0.001 { return next }
  along = next.normal.perpendicular()
  way = if along.dot(heading) < 0 { -along } else { along }
  Hit { ..next, normal: (way - heading).normalize_or_zero() }
}
