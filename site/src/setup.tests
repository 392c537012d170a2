import ./outline
import ./reshaping { Tweak, reshaped }
import ./scenes { Scene }

fn box(x: F32, y: F32) -> Outline {
  outline.polygon([vec2(-x, -y), vec2(x, -y), vec2(x, y), vec2(-x, y)])
}

fn disc(x: F32, y: F32) -> Disc { Disc { center: vec2(x, y), radius: 0.1 } }

const square = Setup { outline: box(1, 1), striker: Vec2.zero() }

// Each pair has a setup that's just good enough, and one that's just too bad.
test "a table is playable up to each limit, and not beyond" {
  for (good, bad) in [
    (Setup { ..square, outline: box(1.61, 1) }, Setup { ..square, outline: box(1.63, 1) }),
    (Setup { ..square, outline: box(1, 1.15) }, Setup { ..square, outline: box(1, 1.17) }),
    (Setup { ..square, outline: box(1, 0.08) }, Setup { ..square, outline: box(1, 0.07) }),
    (Setup { ..square, striker: vec2(0.98, 0) }, Setup { ..square, striker: vec2(0.99, 0) }),
    (Setup { ..square, posts: [disc(0.12, 0)] }, Setup { ..square, posts: [disc(0.11, 0)] }),
    (Setup { ..square, pockets: [disc(0, 0.12)] }, Setup { ..square, pockets: [disc(0, 0.11)] }),
    (Setup { ..square, posts: [disc(1.04, 0)] }, Setup { ..square, posts: [disc(1.06, 0)] }),
    (
      Setup { ..square, posts: List.filled(12, disc(0.5, 0)) },
      Setup { ..square, posts: List.filled(13, disc(0.5, 0)) },
    ),
  ] {
    expect good.is_playable() and not bad.is_playable()
  }
}

test "a table isn't playable inside out, crossing itself, or with the striker off it" {
  inside_out = outline.polygon([vec2(-1, 1), vec2(1, 1), vec2(1, -1), vec2(-1, -1)])
  var crossed = box(1, 0.5)
  crossed.bend(0, vec2(0, 0.61))
  expect not Setup { ..square, outline: inside_out }.is_playable()
  expect not Setup { outline: crossed, striker: vec2(-0.9, 0.3) }.is_playable()
  expect not Setup { ..square, striker: vec2(1.1, 0) }.is_playable()
}

test "any table that a person makes is read back exactly" (scene: Scene, tweaks: [Tweak; 8]) {
  setup = reshaped(scene, tweaks)
  expect Playable.from_saved(json.decode<Setup>(json.encode(setup)))?.setup == setup
}
