import vectors
import ./disc { Disc }
import ./referee { Motion, Referee }
import ./reshaping { Tweak, reshaped }
import ./scenes { Scene }

fn periods_found(take setup: Setup, count: Size) -> List<Int> {
  var periods = List<Int>()
  for _ in 0..count {
    setup = next_repeat(setup) else break
    if Path.of(setup).verdict is :repeating(period) { periods.push(period) }
  }

  periods
}

test "searching again and again goes up through the periods, and starts over" {
  periods = periods_found(Scene.circle.setup(), 14)
  expect periods[..3] == [3, 4, 5] and periods.has(2) and periods.max() == 12
}

test "on every table a path is found, and it does come back when it's rolled by the clock" {
  found = next_repeat(each(Scene.all).setup()) else panic("nothing was found")
  path = Path.of(found)
  :repeating(period) = path.verdict else panic("it doesn't repeat")

  course = found.course()
  var ball = Ball.strike(course, found.striker, direction(found.aim))
  ball.roll(course, path.legs[period + 1].journey.leg.start)
  expect (ball.from - path.legs[1].from).length() <= 0.001
  expect (ball.heading - path.legs[1].heading).length() <= F32(0.1).to_radians()
}

test "nothing is found where every path ends in a pocket" {
  pockets = List.filled_by(8, k => Disc { center: direction(F32(k) * tau / 8) * 1.12, radius: 0.5 })
  expect next_repeat(Setup { ..Scene.circle.setup(), pockets, striker: Vec2.zero() }) is none
}

// What this many presses of the search find, with the period that each is labeled with.
fn finds(take setup: Setup, presses: Size) -> List<(Setup, Size)> {
  var found = List<(Setup, Size)>()
  for _ in 0..presses {
    setup = next_repeat(setup) else break
    :repeating(period) = Path.of(setup).verdict else panic("it doesn't repeat")
    found.push((setup, period))
  }

  found
}

test "on every table, the referee's own tracing bears out each label" {
  setup = each(Scene.all).setup()
  (referee, found) = (Referee(setup.course()), finds(setup, 11))
  expect found.size == 11
  for (strike, period) in found {
    expect referee.comes_back(strike.striker, strike.aim, period)
  }
}

test "however a table is reshaped, the referee bears out each label" (
  scene: Scene,
  tweaks: [Tweak; 8],
) {
  set_time_limit(2m)
  setup = reshaped(scene, tweaks)
  referee = Referee(setup.course())
  for (strike, period) in finds(setup, 4) {
    expect referee.comes_back(strike.striker, strike.aim, period)
  }
}

// The next bounce inside x²/1.5² + y²/1.08² = 1. This doesn't use the table's cushions at all.
fn bounce_in_ellipse(ball: Motion) -> Motion {
  axes = vectors.vec2(1.5, 1.08)
  (from, way) = (ball.at / axes, ball.heading / axes)
  (a, b, c) = (way.dot(way), from.dot(way), from.dot(from) - 1)
  at = ball.at + ball.heading * (((b * b - a * c).sqrt() - b) / a)
  normal = (at / axes / axes).normalize_or_zero()
  Motion { at, heading: ball.heading - normal * (2 * ball.heading.dot(normal)) }
}

test "on the oval, each label is true of an exact ellipse" {
  for (strike, period) in finds(each(Scene.oval, Scene.weave).setup(), 22) {
    heading = vectors.vec2(F64(strike.aim).cos(), F64(strike.aim).sin())
    first = bounce_in_ellipse(Motion { at: strike.striker.to_f64(), heading })
    var later = first
    for _ in 0..period { later = bounce_in_ellipse(later) }
    expect later.is_back_at(first)
  }
}
