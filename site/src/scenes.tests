import math { tau }
import shading { direction }
import ./ball { Ball }
import ./inspection { sight }
import ./referee { Referee }

test "on every table, each leg ends at the first thing in its way, and each bounce is a mirror's" {
  setup = each(Scene.all).setup()
  course = setup.course()
  referee = Referee(course)

  // Some of these directions go right into corners and joints.
  for k in 0..48 {
    ball = Ball.strike(course, setup.striker, direction(F32(k) * tau / 48))
    expect referee.objection(ball, 12) is none
  }
}

test "after thousands of bounces, a ball is still on the table, at the same speed" {
  setup = each(Scene.all).setup()
  course = setup.course()
  referee = Referee(course)
  for k in 0..12 {
    var ball = Ball.strike(course, setup.striker, direction(F32(k)))
    ball.skip(course, 3000)
    expect referee.allows(sight(ball)) and ball.heading.length().is_near(1, 0.000001)
  }
}
