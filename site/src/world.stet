// All that's kept on the GPU, and the order in which it's drawn.
import browser
import graphics as g
import shading { black, exp, transparent }
import ./framing { Framing }
import ./furniture { Furniture }
import ./light
import ./setup { Setup }
import ./shot { Shot }
import ./swarm
import ./timetable { to_meters }

const trails_key = 0
const with_mipmaps = g.Sampler { repeats: false, srgb: false }

pub type World { pub readonly shot: Shot, furniture: Furniture }

pub fn World.new(setup: Setup) -> World {
  shot = Shot.strike(setup)
  World { furniture: Furniture(setup.outline, shot.course), shot }
}

pub fn World.advance(edit self, ticks: u32) { @shot.advance(ticks) }

// A trail fades to about a third over `trail_length` meters.
pub fn World.draw_table(self, canvas: HTMLCanvasElement, trail_length: F32) {
  var frame = g.Frame.new(canvas)
  (width, height) = (frame.width, frame.height)
  view = Framing(F64(width), F64(height))
  kept = if @shot.before == 0 {
    0
  } else {
    exp(-to_meters(u32(@shot.now - @shot.before)) / trail_length)
  }

  trails = frame.render_to_persistent_texture(trails_key, width, height, (edit pass, before) => {
    pass.camera = view.camera
    pass.fill(pixel => pixel.sample(before, pixel.uv).rgb() * kept)
    swarm.draw_trails(edit pass, @shot, view, 1 / trail_length.sqrt())
  })

  balls = frame.render_to_texture(
    width,
    height,
    transparent,
    sampler: with_mipmaps,
    (edit pass) => {
      pass.camera = view.camera
      pass.fill(pixel => pixel.sample(trails, pixel.uv).rgb())
      swarm.draw_balls(edit pass, @shot, view)
    },
  )

  glow = light.glow_of(edit frame, balls)
  furniture = @furniture
  frame.render_to_screen(black, (edit pass) => {
    pass.camera = view.camera
    pass.fill(
      pixel => furniture.color_at(pixel.position_2d(), view.pixel)
        + light.develop((balls.sample(pixel.uv) + glow.sample(pixel.uv)).rgb())
    )
    furniture.draw_discs(edit pass, view)
  })
}
