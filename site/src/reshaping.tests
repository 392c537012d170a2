// Tables of a person's own, for tests that are given generated strokes.
import shading { vec2 }
import ./editing { Kind }
import ./scenes { Scene }
import ./setup { Setup }

pub data Stroke { handle: u8, x: i8, y: i8, adds: Kind? }

pub fn reshaped(scene: Scene, strokes: [Stroke]) -> Setup {
  var setup = scene.setup()
  for stroke in strokes {
    to = vec2(F32(stroke.x), F32(stroke.y)) / 80
    all = editing.handles(setup)
    match stroke.adds {
      some(kind) => _ = editing.add(edit setup, kind, to)
      none => editing.drag(edit setup, all[Int(stroke.handle) % all.size], to)
    }
  }

  setup
}
