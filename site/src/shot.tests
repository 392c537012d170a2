import shading { direction, vec2 }
import ./scenes { Scene }

test "all hundred thousand balls meet at the oval's other focus" {
  setup = Scene.oval.setup()
  var shot = Shot.strike(setup)
  shot.advance(1_000_000)
  expect shot.members.items()
    .all(member => (member.ball.position(shot.now) - setup.striker).length() <= 1.00001)

  shot.advance(2_000_000)
  expect shot.members.size == 100_000
  expect shot.members.items()
    .all(member => (member.ball.position(shot.now) - vec2(1.04096, 0)).length() < 0.0001)
}

test "a narrow shot fans out evenly on both sides of its aim" {
  shot = Shot.strike(Setup { ..Scene.oval.setup(), aim: 1, spread: 0.2 })
  for (k, angle) in [(0, F32(0.9)), (50_000, F32(1)), (99_999, F32(1.1))] {
    expect (shot.members.items()[k].ball.heading - direction(angle)).length() < 0.00001
  }
}

// From the middle of a circle, a ball's place on the rim is the direction that it was struck in.
test "the brush lights just the balls that bounced under it, and they stay lit" {
  var shot = Shot.strike(Setup { ..Scene.circle.setup(), striker: Vec2.zero() })
  patch = Patch([vec2(0.3125, 0.5)])
  shot.light_up(patch)
  expect not shot.members.items().any(member => member.is_lit)

  // The patch is around the middle of cushion C, at the top, and is 6% as wide as the map.
  shot.advance(1_200_000)
  shot.light_up(patch)
  lit = shot.members.items().filter(member => member.is_lit)
  expect 5950 < lit.size < 6050 and lit.all(member => member.ball.from.y < -1.1)

  shot.advance(2_300_000)
  shot.light_up(patch)
  expect 11_900 < shot.members.items().count(member => member.is_lit) < 12_100
  shot.put_out_lights()
  expect not shot.members.items().any(member => member.is_lit)
}
