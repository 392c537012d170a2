// The picture of the white ball and its path.
import gpu
import graphics as g
import shading { Rgb, rgb, white }
import ./framing { Framing }
import ./path { Path, Verdict }
import ./plot
import ./shapes { Dot, Line }
import ./shot { Shot }
import ./tally { shot_size }

const gold = rgb(0.9, 0.4, 0.05)
const legs_shown = 6

// `lines` is for the table, and `marks` for the bounce map.
pub type Track { lines: gpu.Buffer<Line>, marks: gpu.Buffer<Dot> }

pub fn Track.new(path: Path) -> Track {
  var lines = List<Line>(), marks = List<Dot>()
  for k, ball in path.legs {
    color = color_of_leg(path.verdict, k) else continue
    lines.push(Line { start: ball.from, end: ball.target(), color })
    if ball.marks.latest() is some(mark) {
      marks.push(Dot { at: plot.spot(mark), color: color * 4 })
    }
  }

  Track { lines: gpu.Buffer.of(lines), marks: gpu.Buffer.of(marks) }
}

// A repeating path is drawn once around, in gold. Any other is white, and soon fades out.
fn color_of_leg(verdict: Verdict, index: Size) -> Rgb? {
  match verdict {
    :repeating(period) => if 1 <= index <= period { gold } else { none }
    else => if index < legs_shown { white * (0.3 * F32(0.5).powi(index)) } else { none }
  }
}

pub fn Track.draw_path(self, edit pass: g.RenderPass, view: Framing) {
  lines = @lines
  shapes.draw_strokes(
    edit pass,
    u32(lines.size),
    max(view.pixel * 1.2, 0.004),
    k => lines.items()[k],
  )
}

pub fn Track.draw_marks(self, edit pass: g.RenderPass) {
  marks = @marks
  shapes.draw_dots(edit pass, u32(marks.size), 0.014, k => marks.items()[k])
}

pub fn draw_ball(edit pass: g.RenderPass, shot: Shot) {
  members = shot.members
  shapes.draw_dots(edit pass, 1, 0.024, _ => {
    member = members.items()[shot_size / 2]
    if not member.ball.is_rolling() { return none }
    Dot { at: member.rebound.end, color: white * 1.5 }
  })
}
