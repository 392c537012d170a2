import shading
import ./fixtures { square }

fn is_exactly_at(point: Vec2<F64>, x: F64, y: F64) -> Bool { (point - vec2(x, y)).length() < 1e-12 }

const across = Ray { from: vec2(-0.9, 0.3), heading: vec2(1.0, 0.0) }

test "a ball turns right at a post or a cushion" {
  course = square(posts: [Disc { center: Vec2.zero(), radius: 0.5 }])
  [first, second] = bounces(course, across, 2, 0) else panic("it didn't bounce twice")
  expect is_exactly_at(first.from, -0.4, 0.3) and is_exactly_at(first.heading, -0.28, 0.96)
  expect is_exactly_at(second.from, -0.4 - 0.7 * 0.28 / 0.96, 1)
    and is_exactly_at(second.heading, -0.28, -0.96)
}

test "a pocket ends the path, but not from behind the ball" {
  course = square(pockets: [Disc { center: shading.vec2(-0.5, 0.3), radius: 0.1 }])
  expect bounces(course, across, 5, 0).is_empty()
  expect bounces(course, Ray { ..across, from: vec2(0.0, 0.3) }, 5, 0).size == 1
}

test "a jolt moves every leg to its right" {
  [first, second] = bounces(square(), across, 2, 0.01) else panic("it didn't bounce twice")
  expect is_exactly_at(first.from, 1, 0.31) and is_exactly_at(second.from, -1, 0.3)
}
