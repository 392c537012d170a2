import ./disc { Disc }
import ./scenes { Scene }

fn periods_found(take setup: Setup, count: Size) -> List<Int> {
  var periods = List<Int>()
  for _ in 0..count {
    setup = next_repeat(setup) else break
    if Path.of(setup).verdict is :repeating(period) { periods.push(period) }
  }

  periods
}

test "searching again and again goes up through the periods, and starts over" {
  periods = periods_found(Scene.circle.setup(), 14)
  expect periods[..3] == [3, 4, 5] and periods.has(2) and periods.max() == 12
}

test "on every table a path is found, and it does come back when it's rolled by the clock" {
  found = next_repeat(each(Scene.all).setup()) else panic("nothing was found")
  path = Path.of(found)
  :repeating(period) = path.verdict else panic("it doesn't repeat")

  course = found.course()
  var ball = Ball.strike(course, found.striker, direction(found.aim))
  ball.roll(course, path.legs[period + 1].journey.leg.start)
  expect (ball.from - path.legs[1].from).length() <= 0.001
  expect (ball.heading - path.legs[1].heading).length() <= F32(0.1).to_radians()
}

test "nothing is found where every path ends in a pocket" {
  pockets = List.filled_by(8, k => Disc { center: direction(F32(k) * tau / 8) * 1.12, radius: 0.5 })
  expect next_repeat(Setup { ..Scene.circle.setup(), pockets, striker: Vec2.zero() }) is none
}
