// The path of the white ball, which is the one in the middle of the fan.
import math { tau }
import shading { Vec2, direction }
import ./ball { Ball }
import ./repeats { Coordinate, Departure, Direction, full_turn }
import ./setup { Setup }
import ./timetable { ticks_per_meter }

// A path is followed for this many bounces after its first.
pub const longest_period = 40

pub type Verdict = repeating(period: Size) | pocketed(bounces: Size) | open

// `legs` has the ball as it sets out from the striker, and as it leaves each bounce.
pub type Path { pub readonly legs: List<Ball>, pub readonly verdict: Verdict }

pub fn Path.of(setup: Setup) -> Path {
  course = setup.course()
  var ball = Ball.strike(course, setup.striker, direction(setup.aim)), legs: List<Ball> = []
  while ball.is_rolling() and legs.size < longest_period + 2 {
    legs.push(ball)
    ball.skip(course, 1)
  }

  departures = legs[1..].map(departure_of)
  Path { legs, verdict: judge(departures, is_pocketed: departures.size <= longest_period) }
}

// This is the only place where a path is called repeating.
fn judge(departures: [Departure], is_pocketed: Bool) -> Verdict {
  claim match result {
    :repeating(period) => repeats.period(departures) == period
    else => repeats.period(departures) is none
  }

  if repeats.period(departures) is some(period) { return :repeating(period) }
  if is_pocketed { :pocketed(departures.size) } else { :open }
}

fn departure_of(ball: Ball) -> Departure {
  turns = F64(ball.heading.y).atan2(F64(ball.heading.x)) / tau
  Departure {
    x: to_micrometers(ball.from.x),
    y: to_micrometers(ball.from.y),
    direction: Direction(to_whole(turns * full_turn).floor_mod(full_turn)),
  }
}

fn to_micrometers(meters: F32) -> Coordinate { Coordinate(to_whole(F64(meters) * ticks_per_meter)) }

fn to_whole(number: F64) -> Int {
  number.round().to_int() else panic("a ball has left the table")
}
