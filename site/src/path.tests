import math { pi }
import shading { vec2 }
import ./disc { Disc }
import ./referee { Referee }
import ./reshaping { Tweak, reshaped }
import ./scenes { Scene }

// In the circle, a ball that's struck straight up from here goes around a regular polygon.
fn around_polygon(sides: F32) -> Setup {
  Setup { ..Scene.circle.setup(), striker: vec2(1.12 * (pi / sides).cos(), 0), aim: -pi / 2 }
}

test "regular polygons and stars in a circle repeat, after as many bounces as they have points" {
  expect Path.of(around_polygon(3)).verdict == :repeating(3)
  expect Path.of(around_polygon(7)).verdict == :repeating(7)
  expect Path.of(around_polygon(5.0 / 2.0)).verdict == :repeating(5)
}

test "a triangle that misses closing by 0.8 mm repeats, and one that misses by 1.2 mm doesn't" {
  // Each millimeter that the striker moves out opens the triangle by 6.93 mm.
  triangle = around_polygon(3)
  near = Setup { ..triangle, striker: triangle.striker + vec2(0.0008 / 6.93, 0) }
  far = Setup { ..triangle, striker: triangle.striker + vec2(0.0012 / 6.93, 0) }
  expect Path.of(near).verdict == :repeating(3) and Path.of(far).verdict == :open
}

test "a path that's back at its first bounce, but going the other way, hasn't repeated yet" {
  // It bounces off the middle of the triangle's base, meets a side squarely, and retraces its
  // steps.
  setup = Setup { ..Scene.triangle.setup(), striker: vec2(-0.34641, 0.88), aim: pi / 6 }
  path = Path.of(setup)
  expect (path.legs[3].from - path.legs[1].from).length() < 0.0001
  expect path.verdict == :repeating(4)
}

test "a path can end in a pocket" {
  pool = Scene.pool.setup()
  expect Path.of(Setup { ..pool, striker: vec2(0, 0), aim: pi / 2 }).verdict == :pocketed(0)
  banked = Setup { ..pool, striker: vec2(-0.75, 0), aim: F32(-0.84).atan2(0.25) }
  expect Path.of(banked).verdict == :pocketed(1)
}

test "a path that only comes back by the F32s' errors isn't labeled" {
  setup = Setup { ..Scene.weave.setup(), striker: vec2(-0.4585383, 0.28364086), aim: 2.9603014 }
  path = Path.of(setup)
  expect repeats.period(departures_of(path.legs)) == 5
  expect not Referee(setup.course()).comes_back(setup.striker, setup.aim, 5)
  expect path.verdict == :unsure
}

test "a path isn't labeled if a micrometer would make it miss" {
  squarely = Setup { ..Scene.post.setup(), striker: vec2(-0.7, 0), aim: 0 }
  expect Path.of(squarely).verdict == :repeating(2)

  // Between two small posts, a trip there and back magnifies an error ten thousand times.
  posts = [F32(-1), 1].map(x => Disc { center: vec2(x, 0), radius: 0.04 })
  knife_edge = Setup { ..squarely, posts }
  path = Path.of(knife_edge)
  expect repeats.period(departures_of(path.legs)) == 2
  expect Referee(knife_edge.course()).comes_back(knife_edge.striker, 0, 2)
  expect path.verdict == :unsure
}

// On a perfect table this ball falls after 9 bounces, and by the CPU's F32s after 10.
test "a path isn't said to be pocketed after a count that only rounding gave it" {
  expect Path.of(Setup { ..Scene.pool.setup(), aim: 1.3456489 }).verdict == :unsure
}

// Whether the referee's own tracing agrees with all that the label says.
fn is_borne_out(setup: Setup) -> Bool {
  bounces = Referee(setup.course()).follow(setup.striker, setup.aim, 41)
  back = List
    .filled_by(bounces.size, k => k)
    .first_where(k => k > 0 and bounces[k].is_back_at(bounces[0]))
  match Path.of(setup).verdict {
    :repeating(period) => back == period
    :pocketed(count) => back is none and bounces.size == count
    :open => back is none
    :unsure => true
  }
}

test "every kind of label is true, whichever way the ball is aimed" {
  setup = each(Scene.all).setup()
  for k in 0..40 { expect is_borne_out(Setup { ..setup, aim: F32(k) + 0.5 }) }
}

test "every kind of label is true, however a table is reshaped" (scene: Scene, tweaks: [Tweak; 8]) {
  set_time_limit(2m)
  expect is_borne_out(reshaped(scene, tweaks))
}

test "most paths do get a label" {
  setup = each(Scene.all).setup()
  verdicts = List.filled_by(100, k => Path.of(Setup { ..setup, aim: F32(k) + 0.5 }).verdict)
  expect verdicts.count(verdict => verdict == :unsure) < 40
}

// Each trip across the empty square and back ends 4.4 m × aim further along the cushion.
fn across_the_square(aim: F32) -> Setup {
  Setup { ..Scene.post.setup(), posts: [], striker: vec2(0, 0), aim }
}

test "a path that misses by 1.0004 mm isn't labeled repeating" {
  expect Path.of(across_the_square(0.0002273636)).verdict is not :repeating(_)
  expect Path.of(across_the_square(0.000226)).verdict == :repeating(2)
}
