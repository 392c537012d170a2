import math { tau }
import shading { direction, vec2 }
import ./scenes { Scene }

test "all hundred thousand balls meet at the oval's other focus" {
  setup = Scene.oval.setup()
  var shot = Shot.strike(setup)
  shot.advance(1_000_000)
  expect shot.members.items()
    .all(member => (member.ball.position(shot.now) - setup.striker).length() <= 1.00001)

  shot.advance(2_000_000)
  expect shot.members.size == 100_000
  expect shot.members.items()
    .all(member => (member.ball.position(shot.now) - vec2(1.04096, 0)).length() < 0.0001)
}

test "a narrow shot fans out evenly on both sides of its aim" {
  shot = Shot.strike(Setup { ..Scene.oval.setup(), aim: 1, spread: 0.2 })
  for (k, angle) in [(0, F32(0.9)), (50_000, F32(1)), (99_999, F32(1.1))] {
    expect (shot.members.items()[k].ball.heading - direction(angle)).length() < 0.00001
  }
}

// From the middle of a circle, a ball's place on the rim is the direction that it was struck in.
test "the brush lights just the balls that bounced under it, and they stay lit" {
  var shot = Shot.strike(Setup { ..Scene.circle.setup(), striker: Vec2.zero() })
  patch = Patch([vec2(0.3125, 0.5)])
  shot.light_up(patch)
  expect not shot.members.items().any(member => member.is_lit)

  // The patch is around the middle of cushion C, at the top, and is 6% as wide as the map.
  shot.advance(1_200_000)
  shot.light_up(patch)
  lit = shot.members.items().filter(member => member.is_lit)
  expect 5950 < lit.size < 6050 and lit.all(member => member.ball.from.y < -1.1)

  shot.advance(2_300_000)
  shot.light_up(patch)
  expect 11_900 < shot.members.items().count(member => member.is_lit) < 12_100
  shot.put_out_lights()
  expect not shot.members.items().any(member => member.is_lit)
}

// These tables are simple enough to say in a formula how far outside them a point is.
fn distance_outside(scene: Scene, x: F64, y: F64) -> F64 {
  match scene {
    :stadium => max(x.abs() - 0.72, 0).hypot(y) - 0.84
    :post => max(max(x.abs(), y.abs()) - 1.1, 0.36 - x.hypot(y))
    :triangle => max(y - 1.08, x.abs() * 0.8660254 - (y + 1.08) * 0.5)
    else => panic("there's no formula for this table")
  }
}

test "over millions of bounces, no ball gets out, falls behind the clock or changes speed" {
  set_time_limit(5m)
  scene = each(Scene.stadium, Scene.post, Scene.triangle)
  var shot = Shot.strike(Setup { ..scene.setup(), spread: tau })
  for _ in 0..12 {
    shot.advance(2_000_000)
    for member in shot.members.items() {
      (ball, end) = (member.ball, member.ball.target().to_f64())
      expect distance_outside(scene, end.x, end.y) < 0.000002
      expect ball.is_rolling() and ball.journey.leg.start <= shot.now < ball.journey.leg.end()
      expect ball.heading.length().is_near(1, 0.000001)
    }
  }
}
