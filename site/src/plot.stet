// The picture of the bounce map. Across it is where on the rim a bounce happened, and up it is the
// angle at which the ball left.
import graphics as g
import shading { Camera2d, Rgb, Vec2, rgb, smoothstep }
import ./course { Course }
import ./light
import ./bounce_log { bounces_kept }
import ./palette { Palette }
import ./patch { map_size }
import ./shapes { Dot }
import ./shot { Shot, bead_count, bead_spacing }
import ./tally { shot_size }

pub const camera = Camera2d { top_left: Vec2.zero(), size: map_size }

// A bounce fades to about a third while the balls roll this many meters.
pub const memory: F32 = 120

// Each ball's new bounces are drawn this many at a time, since most steps have no more than that.
const batch = 4

const paper = rgb(0.002, 0.0035, 0.01)
const ruling = rgb(0.012, 0.016, 0.034)

// The place on the map for a ball's bounce.
pub fn spot(bounce: Vec2) -> Vec2 { bounce * map_size }

// Adds the bounces of the last step. `pixel` is a pixel's share of the map's height.
pub fn draw_new_bounces(edit pass: g.RenderPass, shot: Shot, pixel: F32) {
  members = shot.members
  for youngest in 0..bounces_kept by batch {
    balls_left = members.count(member => member.new_bounce(u32(youngest)) is not none)
    shapes.draw_specks(edit pass, shot_size * batch, only_if: balls_left, k => {
      member = members.items()[k / batch]
      Dot {
        at: spot(try member.new_bounce(u32(youngest + k % batch))),
        color: light.color_of(member.tint) * (1.1e-7 / pixel.powi(2)),
      }
    })
  }

  shapes.draw_dots(edit pass, bead_count * bounces_kept, max(pixel * 1.2, 0.0035), k => {
    bead = members.items()[k / bounces_kept * bead_spacing]
    Dot {
      at: spot(try bead.new_bounce(u32(k % bounces_kept))),
      color: light.color_of(bead.tint) * 0.45,
    }
  })
}

// The latest bounce of each ball that's still rolling.
pub fn draw_latest_bounces(edit pass: g.RenderPass, shot: Shot, palette: Palette, pixel: F32) {
  members = shot.members
  shapes.draw_specks(edit pass, shot_size, k => {
    member = members.items()[k]
    if not member.ball.is_rolling() { return none }
    Dot {
      at: spot(try member.ball.bounces.latest()),
      color: palette.color_of(member) * (8e-7 / pixel.powi(2)),
    }
  })
}

// The blank map, which is ruled every 45° and between one cushion or post and the next.
pub fn paper_at(course: Course, uv: Vec2, pixel: F32) -> Rgb {
  var nearest = (uv.y - (uv.y * 4).round() / 4).abs()
  for offset in course.rim_offsets {
    nearest = min(nearest, (uv.x - offset / course.rim_length()).abs() * map_size.x)
  }

  paper + ruling * smoothstep(pixel, 0, nearest)
}
