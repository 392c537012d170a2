// The path of the white ball, which is the one in the middle of the fan.
import math { tau }
import shading { direction }
import ./ball { Ball }
import ./course { Course }
import ./ideal { Ray }
import ./repeats { Coordinate, Departure, Direction, full_turn }
import ./setup { Setup }
import ./timetable { ticks_per_meter }

// A path is followed for this many bounces after its first.
pub const longest_period = 40

// A GPU may round otherwise than the CPU does, by up to a micrometer a leg. So a label also has to
// be true when each leg is moved this many meters, to the left or to the right.
const jolt = 0.000002

// It's `unsure` if errors as small as that would change what becomes of the ball.
pub type Verdict = repeating(period: Size) | pocketed(bounces: Size) | open | unsure

// `legs` has the ball as it sets out from the striker, and as it leaves each bounce.
pub type Path { pub readonly legs: List<Ball>, pub readonly verdict: Verdict }

pub fn Path.of(setup: Setup) -> Path {
  // The label is true of the path that's drawn, and of the same strike on a perfect table.
  claim if result.verdict != :unsure {
    result.verdict == outcome(departures_of(result.legs))
      and result.verdict == ideal_outcome(setup.course(), Ray(setup.striker, setup.aim), 0)
  }

  course = setup.course()
  var ball = Ball.strike(course, setup.striker, direction(setup.aim)), legs: List<Ball> = []
  while ball.is_rolling() and legs.size < longest_period + 2 {
    legs.push(ball)
    ball.skip(course, 1)
  }

  Path { legs, verdict: judge(course, Ray(setup.striker, setup.aim), departures_of(legs)) }
}

// This is the only place where a path gets its label.
fn judge(course: Course, strike: Ray, departures: [Departure]) -> Verdict {
  spec drawn = outcome(departures)
  spec do_all_agree = ideal_outcome(course, strike, 0) == drawn
    and ideal_outcome(course, strike, jolt) == drawn
    and ideal_outcome(course, strike, -jolt) == drawn
  claim result == (if do_all_agree { drawn } else { :unsure })

  verdict = outcome(departures)
  is_firm = [0, jolt, -jolt].all(sideways => ideal_outcome(course, strike, sideways) == verdict)
  if is_firm { verdict } else { :unsure }
}

// What one tracing shows.
fn outcome(departures: [Departure]) -> Verdict {
  claim match result {
    :repeating(period) => repeats.period(departures) == period
    :pocketed(bounces) => repeats.period(departures) is none and bounces == departures.size <= 40
    :open => repeats.period(departures) is none and departures.size > 40
    :unsure => false
  }

  if repeats.period(departures) is some(period) { return :repeating(period) }
  if departures.size <= longest_period { :pocketed(departures.size) } else { :open }
}

fn ideal_outcome(course: Course, strike: Ray, sideways: F64) -> Verdict {
  outcome(ideal.bounces(course, strike, longest_period + 1, sideways).map(rounded))
}

fn departures_of(legs: [Ball]) -> List<Departure> {
  legs[1..].map(ball => rounded(Ray { from: ball.from.to_f64(), heading: ball.heading.to_f64() }))
}

fn rounded(ray: Ray) -> Departure {
  turns = ray.heading.y.atan2(ray.heading.x) / tau
  Departure {
    x: to_micrometers(ray.from.x),
    y: to_micrometers(ray.from.y),
    direction: Direction(to_whole(turns * full_turn).floor_mod(full_turn)),
  }
}

fn to_micrometers(meters: F64) -> Coordinate { Coordinate(to_whole(meters * ticks_per_meter)) }

fn to_whole(number: F64) -> Int {
  number.round().to_int() else panic("a ball has left the table")
}
