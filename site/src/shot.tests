import shading { direction, vec2 }
import ./scenes { Scene }

test "all hundred thousand balls meet at the oval's other focus" {
  setup = Scene.oval.setup()
  var shot = Shot.strike(setup)
  shot.advance(1_000_000)
  expect shot.members.items()
    .all(member => (member.ball.position(shot.now) - setup.striker).length() <= 1.00001)

  shot.advance(2_000_000)
  expect shot.members.size == 100_000
  expect shot.members.items()
    .all(member => (member.ball.position(shot.now) - vec2(1.04096, 0)).length() < 0.0001)
}

test "a narrow shot fans out evenly on both sides of its aim" {
  shot = Shot.strike(Setup { ..Scene.oval.setup(), aim: 1, spread: 0.2 })
  for (k, angle) in [(0, F32(0.9)), (50_000, F32(1)), (99_999, F32(1.1))] {
    expect (shot.members.items()[k].ball.heading - direction(angle)).length() < 0.00001
  }
}
