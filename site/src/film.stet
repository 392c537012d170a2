// A picture that gathers light from frame to frame, as a long exposure does.
import graphics as g
import shading { black, transparent }

// Fades the film that has this key to the fraction `kept`, and adds what `draw` draws. Read the
// result with `load`.
//
// Faint light that's added to bright light would be lost in 16 bits, and not every GPU can blend in
// 32. So each frame's light is gathered by itself, and then added in one go.
pub fn expose(edit frame: g.Frame, key: Size, kept: F32, draw: fn(edit g.RenderPass)) -> g.Texture {
  (width, height) = (frame.width, frame.height)
  fresh = frame.render_to_texture(width, height, transparent, draw)
  frame.render_to_persistent_texture(
    key,
    width,
    height,
    format: :rgba32_float,
    (edit pass, before) => {
      fraction = if (before.width, before.height) == (width, height) { kept } else { 0 }
      pass.fill(pixel => {
        (x, y) = (pixel.column(), pixel.row())
        before.load(x, y).rgb() * fraction + fresh.load(x, y).rgb()
      })
    },
  )
}
