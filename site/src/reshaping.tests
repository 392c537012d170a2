// Tables of a person's own, for tests that are given generated tweaks.
import shading { vec2 }
import ./editing { Kind }
import ./scenes { Scene }
import ./setup { Setup }

// It adds a post or a pocket at a point, or else drags a handle there.
pub data Tweak { handle: u8, x: i8, y: i8, adds: Kind? }

pub fn reshaped(scene: Scene, tweaks: [Tweak]) -> Setup {
  var setup = scene.setup()
  for tweak in tweaks {
    to = vec2(F32(tweak.x), F32(tweak.y)) / 80
    all = editing.handles(setup)
    match tweak.adds {
      some(kind) => _ = editing.add(edit setup, kind, to)
      none => editing.drag(edit setup, all[Int(tweak.handle) % all.size], to)
    }
  }

  setup
}
