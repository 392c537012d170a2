import ./ball { Ball }
import ./fixtures { is_at }
import ./referee { Referee }
import ./reshaping { Tweak, reshaped }
import ./scenes { Scene }

test "every handle but the aim goes where it's dragged" {
  pool = Scene.pool.setup()
  for handle in handles(pool).filter(other => other != :aim) {
    var setup = copy pool
    to = position(setup, handle) + vec2(0.02, 0)
    drag(edit setup, handle, to)
    expect is_at(position(setup, handle), to.x, to.y)
  }
}

test "the aim points toward where it's dragged" {
  var setup = Scene.lens.setup()
  drag(edit setup, :aim, vec2(-3, 4))
  expect is_at(position(setup, :aim), -0.18, 0.24)
}

test "the striker stops short of a cushion, and of a post" {
  var setup = Scene.post.setup()
  drag(edit setup, :striker, vec2(-1.3, 0.73))
  expect -1.1 < setup.striker.x < -0.9
  drag(edit setup, :striker, Vec2.zero())
  expect 0.36 < setup.striker.length() < 0.7
}

test "a cushion can't be pushed through the one across from it" {
  var setup = Setup { outline: Scene.pool.setup().outline, striker: vec2(-1.3, 0.7) }
  for _ in 0..10 { drag(edit setup, :cushion(0), vec2(0, 1.15)) }
  expect 0.8 < position(setup, :cushion(0)).y <= 0.84
}

test "a disc can't be put on the striker or off the table, and there are only eight pockets" {
  var setup = Scene.oval.setup()
  expect add(edit setup, :post, setup.striker) is none
  expect add(edit setup, :pocket, vec2(1.5, 1)) is none
  for k in 0..8 {
    expect add(edit setup, :pocket, vec2(0.1 * F32(k), 0)) == Handle.center(:pocket, k)
  }

  expect add(edit setup, :pocket, vec2(0, 0.5)) is none
}

test "erasing removes only the disc that's at the point" {
  var setup = Scene.pool.setup()
  erase(edit setup, vec2(0.3, 0))
  expect setup == Scene.pool.setup()
  erase(edit setup, vec2(1, -0.3))
  erase(edit setup, vec2(0, 0.8))
  expect setup.posts.map(post => post.center) == [vec2(0.62, 0), vec2(0.98, 0.26)]
  expect setup.pockets.size == 5 and setup.pockets.all(pocket => pocket.center != vec2(0, 0.84))
}

test "the striker snaps to a focus that's near, and a cushion doesn't" {
  oval = Scene.oval.setup()
  expect is_at(snapped(oval, :striker, vec2(1, 0.02)), 1.04096, 0)
  expect is_at(snapped(oval, :striker, vec2(0.9, 0)), 0.9, 0)
  expect is_at(snapped(oval, :cushion(0), vec2(1, 0.02)), 1, 0.02)
}

test "however a table is reshaped, no ball crosses a cushion" (scene: Scene, tweaks: [Tweak; 8]) {
  setup = reshaped(scene, tweaks)
  expect setup.is_playable()
  course = setup.course()
  referee = Referee(course)
  for k in 0..8 {
    expect referee.objection(Ball.strike(course, setup.striker, direction(F32(k))), 12) is none
  }
}

test "wherever the shot is struck and aimed, the arrow is in the picture and points that way" (
  scene: Scene,
  tweaks: [Tweak; 4],
  aim: u8,
) {
  var setup = Setup { ..reshaped(scene, tweaks), aim: F32(aim) }
  for _ in 0..12 {
    drag(edit setup, :striker, setup.striker + direction(setup.aim) * 0.3)
  }

  arrow = position(setup, :aim)
  expect arrow.x.abs() < 1.75 and arrow.y.abs() < 1.28
  expect (arrow - setup.striker).dot(direction(setup.aim)) > 0.1
  expect (arrow - setup.striker).cross(direction(setup.aim)).abs() < 0.00001
}
