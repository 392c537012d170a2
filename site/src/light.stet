// The colors of the balls, and how their light becomes a picture.
import graphics as g
import math { tau }
import shading { Rgb, Vec2, black, cos, exp, rgb, sqrt, transparent, vec2, white }

// A ball's color says which way it was struck.
pub fn color_of(tint: F32) -> Rgb {
  phase = tint * tau
  wave = rgb(cos(phase), cos(phase - 1.75), cos(phase - 3.3))
  color = rgb(0.55, 0.52, 0.66) + wave * rgb(0.45, 0.34, 0.42)
  color * color
}

// Faint light stays dark, so that folds stand out from the haze. Strong light keeps its hue for as
// long as it can, and then turns white.
pub fn develop(light: Rgb) -> Rgb {
  amount = peak(light)
  level = amount * sqrt(amount)

  // Mixed colors add up to gray, so the gray part of the light is turned to indigo.
  gray = min(light.r, min(light.g, light.b))
  cooled = light - rgb(0.78, 0.66, 0) * (gray / (1 + amount * 0.3))
  hue = (cooled / max(amount, 0.00001)).mix(white, amount / (amount + 14))
  hue * (level / (level + 1))
}

fn peak(light: Rgb) -> F32 { max(light.r, max(light.g, light.b)) }

const glow_height = 128

// A small, blurred copy of the brightest parts of `light`, which has to have mipmaps.
pub fn glow_of(edit frame: g.Frame, light: g.Texture) -> g.Texture {
  width = (glow_height * frame.width / frame.height).clamp(1, 1024)
  mip_level = max((F32(frame.height) / glow_height).log2(), 0)
  bright = frame.render_to_texture(
    width,
    glow_height,
    transparent,
    (edit pass) => pass.fill(pixel => {
      here = light.sample(pixel.uv, mip_level).rgb()
      here * (0.3 * peak(here) / (peak(here) + 2) / (1 + peak(here) / 100))
    }),
  )

  smeared = blur(edit frame, bright, vec2(1 / F32(width), 0))
  blur(edit frame, smeared, vec2(0, 1 / F32(glow_height)))
}

fn blur(edit frame: g.Frame, picture: g.Texture, step: Vec2) -> g.Texture {
  frame.render_to_texture(
    picture.width,
    picture.height,
    transparent,
    (edit pass) => pass.fill(pixel => {
      var sum = black
      for k in -7..=7 {
        weight = exp(F32(k * k) * -0.35) * 0.17 + exp(F32(k * k) * -0.05) * 0.06
        sum += picture.sample(pixel.uv + step * F32(k)).rgb() * weight
      }

      sum
    }),
  )
}

expect develop(rgb(0, 0, 0)) == rgb(0, 0, 0)
expect develop(rgb(1, 0.2, 0)).g < 0.2 and develop(rgb(1000, 200, 0)).b > 0.9
