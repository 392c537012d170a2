import ./fixtures { is_at }

test "an ellipse has its foci where Pythagoras puts them" {
  [left, right] = ellipse(1.25, 0.75).foci() else panic("there are no foci")
  expect is_at(left, -1, 0) and is_at(right, 1, 0)
}

test "a bent oval and a square have no foci" {
  var oval = ellipse(1.25, 0.75)
  oval.bend(2, vec2(0, -0.76))
  expect oval.foci().is_empty()
  expect polygon([vec2(-1, -1), vec2(1, -1), vec2(1, 1), vec2(-1, 1)]).foci().is_empty()
}

test "a cushion bends to the point, and its joints stay smooth" {
  index = each(0..8)
  var oval = ellipse(1.25, 0.75)
  oval.bend(index, vec2(0.1, 0.2))
  expect is_at(oval.cushion(index).point(0.5), 0.1, 0.2)
  for k in 0..8 {
    expect oval.cushion(k).end == oval.cushion(k + 1).start
    expect oval.cushion(k).normal(1).dot(oval.cushion(k + 1).normal(0)) > 0.9999
  }
}

test "straight cushions stay straight when their corner moves" {
  var triangle = polygon([vec2(0, -1), vec2(1, 1), vec2(-1, 1)])
  triangle.move_corner(2, vec2(0.4, -0.6))
  expect is_at(triangle.cushion(0).point(0.5), 0.7, 0.2)
  expect is_at(triangle.cushion(2).point(0.5), -0.3, 0.2)
}

test "the cushions of a circle add up to its circumference" {
  expect math.sum_of(ellipse(1, 1).cushions(), cushion => cushion.length_to(1)).is_near(tau, 0.0001)
}

test "a line goes out through a cushion, and its coming in is ignored" {
  right = ellipse(1, 1).cushion(4)
  t = right.exit(vec2(0, 0.28), vec2(1, 0)) else panic("it missed")
  expect is_at(right.point(t), 0.96, 0.28) and is_at(right.normal(t), -0.96, -0.28)
  expect right.exit(vec2(0, 0.28), vec2(-1, 0)) is none
  expect right.exit(vec2(0, 0.6), vec2(1, 0)) is none
}
