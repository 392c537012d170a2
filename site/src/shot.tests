import math { tau }
import shading { direction, vec2 }
import ./disc { Disc }
import ./editing
import ./fixtures { fast_frame, into_a_crack }
import ./inspection { Sighting, sight }
import ./referee { Referee, is_on_time }
import ./scenes { Scene }
import ./tally { Tally }

test "all hundred thousand balls meet at the oval's other focus" {
  setup = Scene.oval.setup()
  var shot = Shot.strike(setup)
  shot.advance(1_000_000, Patch([]))
  expect shot.members.items()
    .all(member => (member.ball.position(shot.now) - setup.striker).length() <= 1.00001)

  shot.advance(2_000_000, Patch([]))
  expect shot.members.size == 100_000
  expect shot.members.items()
    .all(member => (member.ball.position(shot.now) - vec2(1.04096, 0)).length() < 0.0001)
}

test "a narrow shot fans out evenly on both sides of its aim" {
  shot = Shot.strike(Setup { ..Scene.oval.setup(), aim: 1, spread: 0.2 })
  for (k, angle) in [(0, F32(0.9)), (50_000, F32(1)), (99_999, F32(1.1))] {
    expect (shot.members.items()[k].ball.heading - direction(angle)).length() < 0.00001
  }
}

// From the middle of a circle, a ball's place on the rim is the direction that it was struck in.
test "the brush lights just the balls that bounced under it, and they stay lit" {
  var shot = Shot.strike(Setup { ..Scene.circle.setup(), striker: Vec2.zero() })
  patch = Patch([vec2(0.3125, 0.5)])
  shot.light_up(patch)
  expect not shot.members.items().any(member => member.is_lit)

  // The patch is around the middle of cushion C, at the top, and is 6% as wide as the map.
  shot.advance(1_200_000, Patch([]))
  shot.light_up(patch)
  lit = shot.members.items().filter(member => member.is_lit)
  expect 5950 < lit.size < 6050 and lit.all(member => member.ball.from.y < -1.1)

  shot.advance(2_300_000, Patch([]))
  shot.light_up(patch)
  expect 11_900 < shot.members.items().count(member => member.is_lit) < 12_100
  shot.put_out_lights()
  expect not shot.members.items().any(member => member.is_lit)
}

// These tables are simple enough to say in a formula how far outside them a point is.
fn distance_outside(scene: Scene, x: F64, y: F64) -> F64 {
  match scene {
    :stadium => max(x.abs() - 0.72, 0).hypot(y) - 0.84
    :post => max(max(x.abs(), y.abs()) - 1.1, 0.36 - x.hypot(y))
    :triangle => max(y - 1.08, x.abs() * 0.8660254 - (y + 1.08) * 0.5)
    else => panic("there's no formula for this table")
  }
}

test "over millions of bounces, no ball gets out, falls behind the clock or changes speed" {
  set_time_limit(5m)
  scene = each(Scene.stadium, Scene.post, Scene.triangle)
  var shot = Shot.strike(Setup { ..scene.setup(), spread: tau })
  for _ in 0..12 {
    shot.advance(2_000_000, Patch([]))
    for member in shot.members.items() {
      (ball, end) = (member.ball, member.ball.target().to_f64())
      expect distance_outside(scene, end.x, end.y) < 0.000002
      expect ball.is_rolling() and ball.journey.leg.start <= shot.now < ball.journey.leg.end()
      expect ball.heading.length().is_near(1, 0.000001)
    }
  }
}

fn sightings(shot: Shot) -> List<Sighting> {
  shot.members.items().map(member => sight(member.ball))
}

// The referee follows one ball in 200, and the checks that are quick are made on them all.
fn advance_by_the_rules(edit shot: Shot, ticks: u32) {
  (referee, earlier) = (Referee(shot.course), sightings(shot))
  places = shot.members.items().map(member => member.rebound.end)
  shot.advance(ticks, Patch([]))
  for k, member in shot.members.items() {
    (before, after) = (earlier[k], sight(member.ball))
    expect is_on_time(after, shot.now)
    if k % 200 == 0 { expect referee.allows_step(before, after, shot.now) }

    moved = (member.rebound.end - places[k]).length() * 1e6
    if before.place != 0 {
      expect after == before
    } else if after.place != 0 {
      expect shot.course.pockets[Int(after.place) - 1].distance_to(after.to).abs() < 0.00001
    } else if after.start == before.start {
      expect moved.is_near(F32(ticks), 2)
    } else {
      expect moved < F32(ticks) + 2
    }
  }
}

// It has a dent, a lopsided bulge, a post that's half in a cushion, and pockets of both kinds.
fn reshaped_oval() -> Setup {
  var setup = Scene.oval.setup()
  editing.drag(edit setup, :cushion(2), vec2(0.1, -0.4))
  editing.drag(edit setup, :cushion(5), vec2(1.3, 0.95))
  for (kind, x, y) in [
    (editing.Kind.post, 0.5, 0.2),
    (:post, -1, 0.72),
    (:pocket, 1.45, 0),
    (:pocket, -0.3, 0.4),
  ] {
    expect editing.add(edit setup, kind, vec2(F32(x), F32(y))) is not none
  }

  setup
}

test "a whole shot keeps the rules among pockets and on a reshaped table, and when turned back" {
  set_time_limit(5m)
  var shot = Shot.strike(each(Scene.pool.setup(), reshaped_oval()))
  for step in 1..=9 {
    advance_by_the_rules(edit shot, if step % 2 == 0 { 16_667 } else { 1_500_000 })
    if step % 3 == 0 { shot.turn_back() }
  }

  (tally, seen) = (Tally.of(shot.places().items()), sightings(shot))
  for place in 0..=shot.course.pockets.size {
    expect 1000 < tally.at(Place(place)) == seen.count(ball => ball.place == Place(place))
  }
}

test "on an orderly table, every ball that's turned back comes home at the same time" {
  set_time_limit(5m)
  setup = each(Scene.circle, Scene.triangle).setup()
  var shot = Shot.strike(setup)
  shot.advance(4_000_000, Patch([]))
  shot.turn_back()
  shot.advance(4_000_000, Patch([]))
  expect shot.members.items().all(member => (member.rebound.end - setup.striker).length() < 0.001)
}

test "from Circle's and Triangle's own striking points, they come home from 100 m to within 1 cm" {
  set_time_limit(5m)
  setup = each(Scene.circle, Scene.triangle).setup()
  var shot = Shot.strike(setup)
  shot.advance(100_000_000, Patch([]))
  shot.turn_back()
  shot.advance(100_000_000, Patch([]))
  expect shot.members.items().all(member => (member.rebound.end - setup.striker).length() < 0.01)
}

test "a whole shot keeps the pace in a crack, and a ball that was held there would catch up" {
  set_time_limit(5m)
  var shot = Shot.strike(into_a_crack(spread: 0.175))
  struck = shot.members.items().map(member => member.ball)
  shot.advance(1_050_000, Patch([]))
  expect sightings(shot).all(seen => is_on_time(seen, shot.now))
  for _ in 0..20 { shot.advance(16_667, Patch([])) }
  expect sightings(shot).all(seen => is_on_time(seen, shot.now))

  referee = Referee(shot.course)
  var held = 0
  for k, start in struck {
    var ball = copy start
    ball.roll(shot.course, 1_050_000, 326)
    if is_on_time(sight(ball), 1_050_000) { continue }

    // It ends up just where it would have been, had it never been held.
    held += 1
    for step in 1..=20 { ball.roll(shot.course, 1_050_000 + step * 16_667, 68) }
    expect shot.members.items()[k].ball == ball and referee.allows(sight(ball))
  }

  expect held > 100
}

test "no ball stays stuck in a slit that's a few micrometers wide" {
  set_time_limit(5m)
  setup = into_a_crack(gap: 0.000005)
  course = setup.course()

  // This stretch of the fan comes to the narrowest place almost squarely, after many bounces.
  for k in 54_000..55_500 {
    angle = setup.aim + (F32(k) / shot_size - 0.5) * setup.spread
    var ball = Ball.strike(course, setup.striker, direction(angle))
    ball.roll(course, 1_500_000, 10_000)
    expect is_on_time(sight(ball), 1_500_000)
    if k % 10 == 2 { expect Referee(course).allows(sight(ball)) }
  }
}

fn between_three_posts() -> Setup {
  posts = List.filled_by(3, k => Disc { center: direction(F32(k) * tau / 3) * 0.126, radius: 0.11 })
  Setup { ..Scene.post.setup(), posts, striker: Vec2.zero() }
}

// A frame of a quarter of a second, at the fastest pace, has some 180 bounces for each ball.
test "slow frames don't slow down a shot that's shut in between three posts" {
  set_time_limit(5m)
  setup = between_three_posts()
  expect setup.is_playable()

  var shot = Shot.strike(setup)
  shot.advance(4_000_000, Patch([]))
  expect sightings(shot).count(seen => is_on_time(seen, shot.now)) > 99_900
  expect sightings(shot).all(seen => seen.to.length() < 0.07)
}

// Whether a ball keeps up with the clock in every frame of its first one and a half meters.
fn keeps_the_pace(setup: Setup, tint: F32, step: u32) -> Bool {
  course = setup.course()
  var ball = Ball.strike(course, setup.striker, setup.fan().heading(tint)), now = 0
  while now < 1_500_000 {
    now += step
    ball.roll(course, now, allowance(step))
    if not is_on_time(sight(ball), now) { return false }
  }

  true
}

test "a ball doesn't stop where a post touches a cushion" {
  expect keeps_the_pace(into_a_crack(), 0.5, 16_667)
}

// The post is up to 0.03 mm clear of the cushion, or that far into it.
test "no ball falls behind in any crack, at any pace" (gap: i8, pace: u8, first: u8) {
  set_time_limit(2m)
  setup = into_a_crack(gap: F32(gap) / 4e6)
  for k in 0..20 {
    expect keeps_the_pace(setup, (F32(k) + F32(first) / 256) / 20, 4000 + u32(pace) * 1000)
  }
}

test "the brush lights a ball that bounces under it, and again in the same frame" {
  // Each ball meets cushion B at 45°, 0.05 m from its end, and then C.
  setup = Setup {
    ..Scene.post.setup(),
    posts: [],
    striker: vec2(1, 0.95),
    aim: tau / 8,
    spread: 0.01,
  }

  var shot = Shot.strike(setup)
  shot.advance(fast_frame, Patch([vec2(0.47, 0.25)]))
  expect shot.members.items().all(member => member.is_lit)
}

fn lit_after(setup: Setup, patch: Patch, steps: Int, step: u32) -> List<Bool> {
  var shot = Shot.strike(setup)
  for _ in 0..steps {
    shot.advance(step, patch)
    shot.light_up(patch)
  }

  shot.members.items().map(member => member.is_lit)
}

// That goes for those that have fallen since, and for those that bounce 180 times in the long
// frame.
test "the same balls are lit, however long the frames are" {
  set_time_limit(5m)
  setup = each(Scene.all.map(scene => scene.setup()) + [between_three_posts()])
  patch = Patch([vec2(0, 0.2), vec2(0.3, 0.8), vec2(0.7, 0.3), vec2(1, 0.7)])
  (slow, fast) =
    (lit_after(setup, patch, 15, fast_frame), lit_after(setup, patch, 1, 15 * fast_frame))
  expect List.filled_by(shot_size, k => k).count(k => slow[k] != fast[k]) == 0
}

test "a shot turns at each mark that it passes, wherever its steps fall" {
  set_time_limit(5m)
  setup = Scene.post.setup()
  var timeline = Timeline(), by_hand = Shot.strike(setup)
  for ticks in [u32(0), 1_500_000, 1000, 2_000_000] {
    timeline.play(ticks)
    timeline.turn_back()
    by_hand.advance(ticks, Patch([]))
    by_hand.turn_back()
  }

  timeline.play(3_000_000)
  by_hand.advance(3_000_000, Patch([]))

  stride = each(u32(333_333), 500_000, 9_000_000)
  var shot = Shot.strike(setup)
  while not shot.is_at(timeline) { shot.step_toward(timeline, stride, Patch([])) }
  expect shot.turns == [0, 1_500_000, 1_501_000, 3_501_000] and shot.now == 6_501_000
  expect sightings(shot) == sightings(by_hand)
}
