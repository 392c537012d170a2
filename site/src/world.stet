// All that's kept on the GPU, and the order in which it's drawn.
import browser
import graphics as g
import shading { black, transparent }
import ./film
import ./framing { Framing }
import ./furniture { Furniture }
import ./light
import ./plot
import ./preview { Preview }
import ./setup { Setup }
import ./shot { Shot }
import ./swarm

const trails_key = 0
const bounces_key = 1
const with_mipmaps = g.Sampler { repeats: false, srgb: false }

// While there's a preview, it's drawn in place of the shot.
pub type World { pub readonly shot: Shot, furniture: Furniture, preview: Preview? = none }

pub fn World.new(setup: Setup) -> World {
  World { shot: Shot.strike(setup), furniture: Furniture(setup) }
}

pub fn World.advance(edit self, ticks: u32) { @shot.advance(ticks) }

pub fn World.show_preview(edit self, setup: Setup) {
  if @preview?.setup == setup { return }
  (@preview, @furniture) = (Preview(setup), Furniture(setup))
}

// A trail fades to about a third over `trail_length` meters.
pub fn World.draw_table(self, canvas: HTMLCanvasElement, trail_length: F32) {
  var frame = g.Frame.new(canvas)
  view = Framing(F64(frame.width), F64(frame.height))
  balls = @gather_light(edit frame, view, trail_length)
  glow = light.glow_of(edit frame, balls)
  furniture = @furniture
  frame.render_to_screen(black, (edit pass) => {
    pass.camera = view.camera
    pass.fill(
      pixel => furniture.color_at(pixel.position_2d(), view.pixel)
        + light.develop((balls.sample(pixel.uv) + glow.sample(pixel.uv)).rgb())
    )
    furniture.draw_discs(edit pass, view)
  })
}

fn World.gather_light(self, edit frame: g.Frame, view: Framing, trail_length: F32) -> g.Texture {
  (width, height) = (frame.width, frame.height)
  if @preview is some(preview) {
    return frame.render_to_texture(
      width,
      height,
      transparent,
      sampler: with_mipmaps,
      (edit pass) => {
        pass.camera = view.camera
        preview.draw_rays(edit pass, view)
      },
    )
  }

  trails = film.expose(edit frame, trails_key, @shot.fade_over(trail_length), (edit pass) => {
    pass.camera = view.camera
    swarm.draw_trails(edit pass, @shot, view, trail_length.pow(-0.8))
  })

  frame.render_to_texture(width, height, transparent, sampler: with_mipmaps, (edit pass) => {
    pass.camera = view.camera
    pass.fill(pixel => trails.load(pixel.column(), pixel.row()).rgb())
    swarm.draw_balls(edit pass, @shot, view)
  })
}

pub fn World.draw_map(self, canvas: HTMLCanvasElement) {
  var frame = g.Frame.new(canvas)
  pixel_size = 1 / F32(frame.height)
  bounces = @gather_bounces(edit frame, pixel_size)
  course = @preview?.course else @shot.course
  frame.render_to_screen(
    black,
    (edit pass) => pass.fill(
      pixel => plot.paper_at(course, pixel.uv, pixel_size)
        + light.develop(bounces.sample(pixel.uv).rgb())
    ),
  )
}

fn World.gather_bounces(self, edit frame: g.Frame, pixel_size: F32) -> g.Texture {
  if @preview is some(preview) {
    return frame.render_to_texture(frame.width, frame.height, transparent, (edit pass) => {
      pass.camera = plot.camera
      preview.draw_bounces(edit pass)
    })
  }

  earlier = film.expose(edit frame, bounces_key, @shot.fade_over(plot.memory), (edit pass) => {
    pass.camera = plot.camera
    plot.draw_new_bounces(edit pass, @shot, pixel_size)
  })

  frame.render_to_texture(frame.width, frame.height, transparent, (edit pass) => {
    pass.camera = plot.camera
    pass.fill(pixel => earlier.load(pixel.column(), pixel.row()).rgb())
    plot.draw_latest_bounces(edit pass, @shot, pixel_size)
  })
}
