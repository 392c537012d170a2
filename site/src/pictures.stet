// Draws the World's two pictures: the table and the bounce map.
import browser
import graphics as g
import shading { black, transparent }
import ./film
import ./framing { Framing }
import ./light
import ./plot
import ./swarm
import ./white_ball
import ./world { World }

const with_mipmaps = g.Sampler { repeats: false, srgb: false }

pub fn draw_table(world: World, canvas: HTMLCanvasElement) {
  var frame = g.Frame.new(canvas)
  view = Framing(F64(frame.width), F64(frame.height))
  balls = gather_light(world, edit frame, view)
  glow = light.glow_of(edit frame, balls)
  furniture = world.scenery.furniture
  frame.render_to_screen(black, (edit pass) => {
    pass.camera = view.camera
    pass.fill(pixel => furniture.color_at(pixel.position_2d(), view.pixel))
    furniture.draw_discs(edit pass, view)
    pass.fill_with_alpha(
      :add,
      pixel => light.develop((balls.sample(pixel.uv) + glow.sample(pixel.uv)).rgb()).opaque(),
    )
    world.scenery.white_path.draw_legs(edit pass, view)
    if world.scenery.preview is none { white_ball.draw_ball(edit pass, world.shot) }
  })
}

fn gather_light(world: World, edit frame: g.Frame, view: Framing) -> g.Texture {
  (width, height) = (frame.width, frame.height)
  if world.scenery.preview is some(preview) {
    return frame.render_to_texture(
      width,
      height,
      transparent,
      sampler: with_mipmaps,
      (edit pass) => {
        pass.camera = view.camera
        preview.draw_rays(edit pass, view)
      },
    )
  }

  (trails, strength) = (world.traces.trails.picture, world.traces.trail_strength(world.palette))
  frame.render_to_texture(width, height, transparent, sampler: with_mipmaps, (edit pass) => {
    pass.camera = view.camera
    pass.fill(pixel => film.light_at(trails, pixel) * strength)
    swarm.draw_balls(edit pass, world.shot, world.palette, view)
    swarm.draw_beads(edit pass, world.shot, world.palette.for_beads(), view)
  })
}

pub fn draw_map(world: World, canvas: HTMLCanvasElement) {
  var frame = g.Frame.new(canvas)
  pixel_size = 1 / F32(frame.height)
  bounces = gather_bounces(world, edit frame, pixel_size)
  (course, patch) = (world.scenery.preview?.course else world.shot.course, world.patch)
  frame.render_to_screen(black, (edit pass) => {
    pass.camera = plot.camera
    pass.fill(
      pixel => plot.paper_at(course, pixel.uv, pixel_size)
        + patch.color_at(pixel.uv, pixel_size)
        + light.develop(bounces.sample(pixel.uv).rgb())
    )
    world.scenery.white_path.draw_bounces(edit pass)
  })
}

fn gather_bounces(world: World, edit frame: g.Frame, pixel_size: F32) -> g.Texture {
  if world.scenery.preview is some(preview) {
    return frame.render_to_texture(frame.width, frame.height, transparent, (edit pass) => {
      pass.camera = plot.camera
      preview.draw_bounces(edit pass)
    })
  }

  dimming: F32 = if world.patch.is_empty() { 1 } else { 0.45 }
  earlier = world.traces.bounces.picture
  frame.render_to_texture(frame.width, frame.height, transparent, (edit pass) => {
    pass.camera = plot.camera
    pass.fill(pixel => film.light_at(earlier, pixel) * dimming)
    plot.draw_latest_bounces(edit pass, world.shot, world.palette, pixel_size)
  })
}
