// How each ball is colored, given which balls the brush has lit.
import shading { Rgb, rgb }
import ./light
import ./shot { Member }
import ./tally { shot_size }

const lamplight = rgb(1, 0.8, 0.5)

// How much brighter than usual the lit balls are, and the others.
pub data Palette { lit: F32, unlit: F32 }

pub const plain = Palette { lit: 1, unlit: 1 }

pub fn Palette.is_plain(self) -> Bool { self == plain }

// The fewer balls are lit, the brighter each is, so that even a handful can be seen. The count
// comes a moment late, so they brighten a little at each frame, and don't flash.
pub fn Palette.brushed(self, lit_count: Int) -> Palette {
  share = F32(max(lit_count, shot_size / 100)) / shot_size
  Palette { lit: min(1.2 * share.pow(-0.6), @lit * 1.06), unlit: 0.05 }
}

pub fn Palette.color_of(self, member: Member) -> Rgb {
  color = light.color_of(member.tint)
  if member.is_lit { color.mix(lamplight, 0.3) * @lit } else { color * @unlit }
}

// A bead is bright already, so being lit doesn't add much.
pub fn Palette.for_beads(self) -> Palette { Palette { ..self, lit: min(@lit, 2) } }
