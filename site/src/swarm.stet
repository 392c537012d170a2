// The picture of the balls and their trails, as amounts of light.
import graphics as g
import math { tau }
import shading { Rgb, Vec2, direction, exp, random }
import ./disc { Disc }
import ./framing { Framing }
import ./palette { Palette }
import ./shapes
import ./shot { Member, Shot, Stretch, bead_count, bead_spacing }
import ./tally { shot_size }
import ./timetable { Tick, ticks_per_meter }

const bead_radius: F32 = 0.0065
const tail_length: F32 = 0.24

// Adds the stretches that the balls rolled in the last step. `fading` is how fast they dim toward
// the step's start, for each meter.
pub fn draw_trails(
  edit pass: g.RenderPass,
  shot: Shot,
  palette: Palette,
  view: Framing,
  exposure: F32,
  fading: F32,
) {
  (members, step) = (shot.members, F32(shot.now - shot.before) / ticks_per_meter)
  shapes.draw_lines(edit pass, 2 * shot_size, k => {
    member = members.items()[k / 2]
    color = palette.color_of(member) * (0.000007 * exposure / view.pixel)
    trail(member, k % 2 == 0, color, step, fading)
  })

  shapes.draw_ribbons(edit pass, 2 * bead_count, view.pixel, k => {
    bead = members.items()[k / 2 * bead_spacing]
    color = palette.for_beads().color_of(bead) * (0.0009 * exposure / view.pixel)
    trail(bead, k % 2 == 0, color, step, fading)
  })
}

// The approach begins with the step, and the rebound ends with it.
fn trail(member: Member, is_approach: Bool, color: Rgb, step: F32, fading: F32) -> shapes.Line {
  Stretch { start, end } = if is_approach { member.approach } else { member.rebound }
  length = (end - start).length()
  rolled_since = if is_approach { step - length } else { 0 }
  shapes.Line {
    start,
    end,
    color: color * exp(-rolled_since * fading),
    start_strength: exp(-length * fading),
  }
}

pub fn draw_balls(edit pass: g.RenderPass, shot: Shot, palette: Palette, view: Framing) {
  (members, pockets, now) = (shot.members, shot.course.pockets, shot.now)
  shapes.draw_specks(edit pass, shot_size, k => {
    member = members.items()[k]
    color = palette.color_of(member) * (0.000004 / view.pixel.powi(2))
    if member.ball.is_rolling() { return shapes.Dot { at: member.rebound.end, color } }
    pocket = try pockets.get(Int(member.ball.journey.place) - 1)
    shapes.Dot { at: place_in_pocket(member, pocket, random(k), now), color }
  })
}

// A pocketed ball slides from the lip to a place of its own, and the pocket fills up as a wheel of
// colors. `depth` is from 0 to 1.
fn place_in_pocket(member: Member, pocket: Disc, depth: F32, now: Tick) -> Vec2 {
  rest = pocket.center + direction(member.tint * tau * 12) * (pocket.radius * 0.8 * depth.sqrt())
  since_falling = F32(now - member.ball.journey.leg.end()) / ticks_per_meter
  member.rebound.end.mix(rest, 1 - exp(-since_falling / pocket.radius))
}

// Each bead has a short bright tail, which keeps it in sight however well the crowd is mixed.
pub fn draw_beads(edit pass: g.RenderPass, shot: Shot, palette: Palette, view: Framing) {
  members = shot.members
  shapes.draw_ribbons(edit pass, bead_count, max(view.pixel * 1.2, 0.004), k => {
    bead = members.items()[k * bead_spacing]
    end = bead.rebound.end
    length = if bead.ball.is_rolling() {
      min((end - bead.ball.from).length(), tail_length)
    } else {
      0
    }

    color = palette.color_of(bead) * 1.1
    shapes.Line { start: end - bead.ball.heading * length, end, color, start_strength: 0 }
  })

  shapes.draw_dots(edit pass, bead_count, bead_radius + view.pixel, k => {
    bead = members.items()[k * bead_spacing]
    if not bead.ball.is_rolling() { return none }
    shapes.Dot { at: bead.rebound.end, color: palette.color_of(bead) * 4 }
  })
}
