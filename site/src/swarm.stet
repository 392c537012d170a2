// The picture of the balls and their trails, as amounts of light.
import graphics as g
import ./framing { Framing }
import ./palette { Palette }
import ./shapes
import ./shot { Shot, Stretch, bead_count, bead_spacing }
import ./tally { shot_size }

const bead_radius: F32 = 0.0075

// Adds the stretches that the balls rolled in the last step.
pub fn draw_trails(
  edit pass: g.RenderPass,
  shot: Shot,
  palette: Palette,
  view: Framing,
  exposure: F32,
) {
  members = shot.members
  shapes.draw_lines(edit pass, 2 * shot_size, k => {
    member = members.items()[k / 2]
    Stretch { start, end } = if k % 2 == 0 { member.approach } else { member.rebound }
    shapes.Line { start, end, color: palette.color_of(member) * (0.000007 * exposure / view.pixel) }
  })

  shapes.draw_strokes(edit pass, 2 * bead_count, view.pixel, k => {
    bead = members.items()[k / 2 * bead_spacing]
    Stretch { start, end } = if k % 2 == 0 { bead.approach } else { bead.rebound }
    shapes.Line {
      start,
      end,
      color: palette.for_beads().color_of(bead) * (0.0009 * exposure / view.pixel),
    }
  })
}

pub fn draw_balls(edit pass: g.RenderPass, shot: Shot, palette: Palette, view: Framing) {
  members = shot.members
  shapes.draw_specks(edit pass, shot_size, k => {
    member = members.items()[k]
    if not member.ball.is_rolling() { return none }
    shapes.Dot {
      at: member.rebound.end,
      color: palette.color_of(member) * (0.000004 / view.pixel.powi(2)),
    }
  })

  shapes.draw_dots(edit pass, bead_count, bead_radius + view.pixel, k => {
    bead = members.items()[k * bead_spacing]
    if not bead.ball.is_rolling() { return none }
    shapes.Dot { at: bead.rebound.end, color: palette.for_beads().color_of(bead) * 4 }
  })
}
