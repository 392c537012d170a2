// The picture of the white ball and its path.
import gpu
import graphics as g
import shading { Rgb, rgb, white }
import ./framing { Framing }
import ./path { Path, Verdict }
import ./plot
import ./shapes { Dot, Line }
import ./shot { Shot }
import ./tally { shot_size }

const gold = rgb(0.9, 0.4, 0.05)
const legs_shown = 6

// `lines` is for the table, and `dots` for the bounce map.
pub type WhitePath { lines: gpu.Buffer<Line>, dots: gpu.Buffer<Dot> }

pub fn WhitePath.new(path: Path) -> WhitePath {
  var lines = List<Line>(), dots = List<Dot>()
  for k, ball in path.legs {
    color = color_of_leg(path.verdict, k) else continue
    lines.push(Line { start: ball.from, end: ball.target(), color })
    if ball.bounces.latest() is some(bounce) {
      dots.push(Dot { at: plot.spot(bounce), color: color * 4 })
    }
  }

  WhitePath { lines: gpu.Buffer.of(lines), dots: gpu.Buffer.of(dots) }
}

// A repeating path is drawn once around, in gold. Any other is white, and soon fades out.
fn color_of_leg(verdict: Verdict, index: Size) -> Rgb? {
  match verdict {
    :repeating(period) => if 1 <= index <= period { gold } else { none }
    else => if index < legs_shown { white * (0.3 * F32(0.5).powi(index)) } else { none }
  }
}

pub fn WhitePath.draw_legs(self, edit pass: g.RenderPass, view: Framing) {
  lines = @lines
  shapes.draw_ribbons(
    edit pass,
    u32(lines.size),
    max(view.pixel * 1.2, 0.004),
    k => lines.items()[k],
  )
}

pub fn WhitePath.draw_bounces(self, edit pass: g.RenderPass) {
  dots = @dots
  shapes.draw_dots(edit pass, u32(dots.size), 0.014, k => dots.items()[k])
}

pub fn draw_ball(edit pass: g.RenderPass, shot: Shot) {
  members = shot.members
  shapes.draw_dots(edit pass, 1, 0.024, _ => {
    member = members.items()[shot_size / 2]
    if not member.ball.is_rolling() { return none }
    Dot { at: member.rebound.end, color: white * 1.5 }
  })
}
