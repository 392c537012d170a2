// A picture that gathers light from step to step, as a long exposure does.
import graphics as g
import shading { Rgb, transparent }

// Faint light that's added to bright light would be lost in 16 bits, and not every GPU can blend in
// 32. So each step's light is gathered by itself in `fresh`, and then added in one go. That's drawn
// on `spare`, which changes places with `picture`.
pub type Film { pub readonly picture: g.Texture, spare: g.Texture, fresh: g.Texture }

pub fn Film.new(width: g.Extent, height: g.Extent) -> Film {
  Film {
    picture: blank(width, height, :rgba32_float),
    spare: blank(width, height, :rgba32_float),
    fresh: blank(width, height, :rgba16_float),
  }
}

pub fn Film.blank_like(self) -> Film { Film(@picture.width, @picture.height) }

// A plain copy would share its textures.
pub fn Film.duplicate(self) -> Film {
  (original, film) = (@picture, @blank_like())
  film.picture.redraw(transparent, (edit pass) => pass.fill(pixel => light_at(original, pixel)))
  film
}

fn blank(width: g.Extent, height: g.Extent, format: g.Format) -> g.Texture {
  sampler = g.Sampler { repeats: false, srgb: false, mipmaps: false }
  g.create_texture_by_drawing(width, height, transparent, (edit _pass) => {}, format, sampler)
}

// Returns whether it had to change its size, and so start afresh.
pub fn Film.fit(edit self, width: g.Extent, height: g.Extent) -> Bool {
  is_resized = (@picture.width, @picture.height) != (width, height)
  if is_resized { self = Film(width, height) }
  is_resized
}

pub fn Film.wipe(edit self) {
  @picture.redraw(transparent, (edit _pass) => {})
}

// Fades the picture to the fraction `kept`, and adds what `draw` draws.
pub fn Film.expose(edit self, kept: F32, draw: fn(edit g.RenderPass)) {
  (before, fresh) = (@picture, @fresh)
  fresh.redraw(transparent, draw)
  @spare.redraw(
    transparent,
    (edit pass) => pass.fill(pixel => light_at(before, pixel) * kept + light_at(fresh, pixel)),
  )
  swap(edit @picture, edit @spare)
}

pub fn light_at(picture: g.Texture, pixel: g.Fragment) -> Rgb {
  picture.load(pixel.column(), pixel.row()).rgb()
}
