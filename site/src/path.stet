// The path of the white ball, which is the one in the middle of the fan.
import math { tau }
import shading { direction }
import ./ball { Ball }
import ./course { Course }
import ./ideal { Ray }
import ./repeats { Coordinate, Departure, Direction, full_turn }
import ./setup { Setup }
import ./timetable { ticks_per_meter }

// A path is followed for this many bounces after its first.
pub const longest_period = 40

// A GPU may round otherwise than the CPU does, by up to a micrometer a leg. So a path also has to
// come back when each of its legs is moved this many meters, to the left or to the right.
const jolt = 0.000002

pub type Verdict = repeating(period: Size) | pocketed(bounces: Size) | open

// `legs` has the ball as it sets out from the striker, and as it leaves each bounce.
pub type Path { pub readonly legs: List<Ball>, pub readonly verdict: Verdict }

pub fn Path.of(setup: Setup) -> Path {
  // The label is true of the path that's drawn, and of the same strike on a perfect table.
  claim if result.verdict is :repeating(period) {
    repeats.period(departures_of(result.legs)) == period
      and ideal_period(setup.course(), Ray(setup.striker, setup.aim), 0) == period
  }

  course = setup.course()
  var ball = Ball.strike(course, setup.striker, direction(setup.aim)), legs: List<Ball> = []
  while ball.is_rolling() and legs.size < longest_period + 2 {
    legs.push(ball)
    ball.skip(course, 1)
  }

  Path { legs, verdict: judge(course, Ray(setup.striker, setup.aim), departures_of(legs)) }
}

// This is the only place where a path is called repeating.
fn judge(course: Course, strike: Ray, departures: [Departure]) -> Verdict {
  spec drawn = repeats.period(departures)
  spec do_all_agree = ideal_period(course, strike, 0) == drawn
    and ideal_period(course, strike, jolt) == drawn
    and ideal_period(course, strike, -jolt) == drawn
  claim match result {
    :repeating(period) => drawn == period and do_all_agree
    else => drawn is none or not do_all_agree
  }

  if repeats.period(departures) is some(period)
      and [0, jolt, -jolt].all(sideways => ideal_period(course, strike, sideways) == period) {
    return :repeating(period)
  }

  if departures.size <= longest_period { :pocketed(departures.size) } else { :open }
}

fn ideal_period(course: Course, strike: Ray, sideways: F64) -> Size? {
  repeats.period(ideal.bounces(course, strike, longest_period + 1, sideways).map(rounded))
}

fn departures_of(legs: [Ball]) -> List<Departure> {
  legs[1..].map(ball => rounded(Ray { from: ball.from.to_f64(), heading: ball.heading.to_f64() }))
}

fn rounded(ray: Ray) -> Departure {
  turns = ray.heading.y.atan2(ray.heading.x) / tau
  Departure {
    x: to_micrometers(ray.from.x),
    y: to_micrometers(ray.from.y),
    direction: Direction(to_whole(turns * full_turn).floor_mod(full_turn)),
  }
}

fn to_micrometers(meters: F64) -> Coordinate { Coordinate(to_whole(meters * ticks_per_meter)) }

fn to_whole(number: F64) -> Int {
  number.round().to_int() else panic("a ball has left the table")
}
