// While something is dragged, the first few legs of a sample of the shot are drawn all at once. So
// the curves that the balls will draw bend along with the table.
import gpu
import graphics as g
import ./ball { Ball }
import ./course { Course }
import ./framing { Framing }
import ./light
import ./plot
import ./setup { Setup }
import ./shapes

const ray_count = 900
const legs_per_ray = 5
const leg_count = ray_count * legs_per_ray

// `fade` is 1 on a ray's first leg, and less on each one after.
data RayLeg { ball: Ball, tint: F32, fade: F32 }

pub type Preview {
  pub readonly setup: Setup,
  pub readonly course: Course,
  legs: gpu.Buffer<RayLeg>,
}

pub fn Preview.new(setup: Setup) -> Preview {
  (course, fan) = (setup.course(), setup.fan())
  legs = gpu.Buffer.filled_by(leg_count, k => {
    (tint, bounces) = (F32(k / legs_per_ray) / ray_count, k % legs_per_ray)
    var ball = Ball.strike(course, fan.from, fan.heading(tint))
    ball.skip(course, bounces)
    RayLeg { ball, tint, fade: if ball.is_rolling() { F32(0.7).pow(F32(bounces)) } else { 0 } }
  })

  Preview { setup, course, legs }
}

pub fn Preview.draw_rays(self, edit pass: g.RenderPass, view: Framing) {
  legs = @legs
  shapes.draw_ribbons(edit pass, leg_count, view.pixel * 1.5, k => {
    RayLeg { ball, tint, fade } = legs.items()[k]
    color = light.color_of(tint) * (fade * 0.0003 / view.pixel)
    shapes.Line { start: ball.from, end: ball.target(), color }
  })
}

pub fn Preview.draw_bounces(self, edit pass: g.RenderPass) {
  legs = @legs
  shapes.draw_dots(edit pass, leg_count, 0.006, k => {
    RayLeg { ball, tint, fade } = legs.items()[k]
    shapes.Dot {
      at: plot.spot(try ball.bounces.latest()),
      color: light.color_of(tint) * (fade * 1.5),
    }
  })
}
