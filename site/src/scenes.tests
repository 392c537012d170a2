import math { tau }
import shading { direction }
import ./ball { Ball }
import ./referee { Referee }

test "on every table, no leg of a ball crosses a cushion or a post" {
  setup = each(Scene.all).setup()
  course = setup.course()
  referee = Referee(course)

  // Some of these directions go right into corners and joints.
  for k in 0..48 {
    var ball = Ball.strike(course, setup.striker, direction(F32(k) * tau / 48))
    for _ in 0..12 {
      expect referee.allows(ball)
      ball.skip(course, 1)
    }
  }
}

test "after thousands of bounces, a ball is still on the table, at the same speed" {
  setup = each(Scene.all).setup()
  course = setup.course()
  referee = Referee(course)
  for k in 0..12 {
    var ball = Ball.strike(course, setup.striker, direction(F32(k)))
    ball.skip(course, 3000)
    expect referee.allows(ball) and ball.heading.length().is_near(1, 0.000001)
  }
}

test "the referee objects to a ball that has the wrong table" {
  (post, oval) = (Scene.post.setup(), Scene.oval.setup())
  through_the_post = Ball.strike(Scene.circle.setup().course(), vec2(-0.7, 0), vec2(0.96, 0.28))
  expect not Referee(post.course()).allows(through_the_post)
  through_a_cushion = Ball.strike(oval.course(), vec2(0, 0), vec2(1, 0))
  expect Referee(oval.course()).allows(through_a_cushion)
  expect not Referee(Scene.circle.setup().course()).allows(through_a_cushion)
}
