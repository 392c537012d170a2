import math { tau }
import shading { direction }
import ./disc { Disc }
import ./fixtures { is_at, square }
import ./outline

fn after(course: Course, from: Vec2, heading: Vec2, now: Tick) -> Ball {
  var ball = Ball.strike(course, from, heading)
  ball.roll(course, now)
  ball
}

test "a ball leaves a cushion at the angle that it came in" {
  ball = after(square(), vec2(0.2, -0.1), vec2(0.8, 0.6), 1_500_000)
  expect is_at(ball.from, 1, 0.5) and is_at(ball.position(1_500_000), 0.6, 0.8)

  // That's 3.5 m along a rim of 8 m, and it leans 36.87° the way that the rim runs.
  expect is_at(ball.bounces.latest() else Vec2.zero(), 3.5 / 8, 0.5 - 36.87 / 180)
}

test "a ball bounces off a post, whose rim comes after the cushions'" {
  course = square(posts: [Disc { center: Vec2.zero(), radius: 0.5 }])
  ball = after(course, vec2(-0.9, 0.3), vec2(1, 0), 600_000)
  expect is_at(ball.from, -0.4, 0.3) and is_at(ball.heading, -0.28, 0.96)
  expect (ball.bounces.latest()?.x else 0).is_near((8 + 0.5 * 2.4981) / (8 + pi), 0.0001)
}

test "a ball falls into the pocket that it reaches, and stays there" {
  course = square(pockets: [
    Disc { center: vec2(0, 0.8), radius: 0.1 },
    Disc { center: vec2(-0.5, 0), radius: 0.1 },
  ])
  expect after(course, Vec2.zero(), vec2(1, 0), 2_399_000).is_rolling()
  sunk = after(course, Vec2.zero(), vec2(1, 0), 9_000_000)
  expect sunk.journey.place == 2 and is_at(sunk.position(9_000_000), -0.4, 0)
}

test "a pocket that's just behind a ball doesn't take it" {
  course = square(pockets: [Disc { center: vec2(-0.06, 0.199), radius: 0.2 }])
  expect after(course, Vec2.zero(), vec2(1, 0), 500_000).is_rolling()
}

test "a ball that's aimed right into a corner comes back out" {
  heading = direction((F32(each(0..4)) + 0.5) * tau / 4)
  ball = after(square(), Vec2.zero(), heading, 2_828_427)
  expect is_at(ball.position(2_828_427), 0, 0)
}

test "from one focus of an ellipse, every ball reaches the other at once, and then comes back" {
  course = Course(outline.ellipse(1.25, 0.75).cushions())
  for k in 0..2000 {
    heading = direction(F32(k) * tau / 2000)
    expect is_at(after(course, vec2(-1, 0), heading, 2_500_000).position(2_500_000), 1, 0)
    home = after(course, vec2(-1, 0), heading, 5_000_000).position(5_000_000)
    expect (home - vec2(-1, 0)).length() < 0.001
  }
}

test "the size of the steps makes no difference to where a ball goes" (steps: List<u16>, aim: u8) {
  course = square(posts: [Disc { center: vec2(0.3, 0.1), radius: 0.4 }])
  var ball = Ball.strike(course, vec2(-0.6, 0), direction(F32(aim))), now = 0
  for step in steps[..min(steps.size, 30)] {
    now += Int(step) * 4
    ball.roll(course, now)
  }

  expect ball == after(course, vec2(-0.6, 0), direction(F32(aim)), now)
}

test "a ball that's turned back retraces its path, unless it's in a pocket" {
  course = square(pockets: [Disc { center: vec2(-0.5, 0), radius: 0.1 }])
  var ball = after(course, vec2(0.2, -0.1), vec2(0.8, 0.6), 4_000_000)
  ball.turn_back(course, 4_000_000)
  ball.roll(course, 8_000_000)
  expect is_at(ball.position(8_000_000), 0.2, -0.1) and is_at(ball.heading, -0.8, -0.6)

  sunk = after(course, Vec2.zero(), vec2(-1, 0), 1_000_000)
  var turned = copy sunk
  turned.turn_back(course, 1_000_000)
  expect turned == sunk
}

test "a ball's speed doesn't depend on the length of the direction that it's struck in" {
  ball = after(square(), Vec2.zero(), vec2(0.8, 0.6) * 1.001, 1_000_000)
  expect is_at(ball.position(1_000_000), 0.8, 0.6)
}
