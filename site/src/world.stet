// All that's kept on the GPU, and the order in which it's drawn.
import browser
import graphics as g
import shading { Vec2, black, transparent }
import ./film
import ./framing { Framing }
import ./furniture { Furniture }
import ./light
import ./palette { Palette }
import ./patch { Patch }
import ./path { Path }
import ./plot
import ./preview { Preview }
import ./setup { Setup }
import ./shot { Shot }
import ./swarm
import ./white_ball { Track }

const trails_key = 0
const bounces_key = 1
const with_mipmaps = g.Sampler { repeats: false, srgb: false }

// While there's a preview, it's drawn in place of the shot. `is_repainted` is true for the one
// frame in which a new stroke of the brush changes the balls' colors.
pub type World {
  pub readonly shot: Shot,
  furniture: Furniture,
  track: Track,
  patch: Patch,
  palette: Palette = palette.plain,
  is_repainted: Bool = false,
  preview: Preview? = none,
}

pub fn World.new(setup: Setup) -> World {
  proved require setup.is_playable()

  World {
    shot: Shot.strike(setup),
    furniture: Furniture(setup),
    track: Track(Path.of(setup)),
    patch: Patch([]),
  }
}

pub fn World.advance(edit self, ticks: u32) { @shot.advance(ticks, @patch) }

pub fn World.turn_back(edit self) { @shot.turn_back() }

pub fn World.show_preview(edit self, setup: Setup) {
  proved require setup.is_playable()

  if @preview?.setup == setup { return }
  (@preview, @furniture, @track) = (Preview(setup), Furniture(setup), Track(Path.of(setup)))
}

// Lights the balls that have bounced under the stroke. A stroke that doesn't go on from the last
// one starts afresh.
pub fn World.brush(edit self, stroke: [Vec2], lit_count: Int) {
  @is_repainted = stroke.first() != @patch.stroke.first() or stroke.size < @patch.stroke.size
  if @is_repainted {
    @shot.put_out_lights()
    @palette = palette.plain
  }

  if stroke != @patch.stroke { @patch = Patch(stroke) }
  if stroke.is_empty() { return }

  @shot.light_up(@patch)
  @palette = @palette.brushed(lit_count)
}

// A trail fades to about a third over `trail_length` meters.
pub fn World.draw_table(self, canvas: HTMLCanvasElement, trail_length: F32) {
  var frame = g.Frame.new(canvas)
  view = Framing(F64(frame.width), F64(frame.height))
  balls = @gather_light(edit frame, view, trail_length)
  glow = light.glow_of(edit frame, balls)
  furniture = @furniture
  frame.render_to_screen(black, (edit pass) => {
    pass.camera = view.camera
    pass.fill(pixel => furniture.color_at(pixel.position_2d(), view.pixel))
    furniture.draw_discs(edit pass, view)
    pass.fill_with_alpha(
      :add,
      pixel => light.develop((balls.sample(pixel.uv) + glow.sample(pixel.uv)).rgb()).opaque(),
    )
    @track.draw_path(edit pass, view)
    if @preview is none { white_ball.draw_ball(edit pass, @shot) }
  })
}

fn World.gather_light(self, edit frame: g.Frame, view: Framing, trail_length: F32) -> g.Texture {
  (width, height) = (frame.width, frame.height)
  if @preview is some(preview) {
    return frame.render_to_texture(
      width,
      height,
      transparent,
      sampler: with_mipmaps,
      (edit pass) => {
        pass.camera = view.camera
        preview.draw_rays(edit pass, view)
      },
    )
  }

  kept = if @is_repainted { 0 } else { @shot.fade_over(trail_length) }
  trails = film.expose(edit frame, trails_key, kept, (edit pass) => {
    pass.camera = view.camera
    swarm.draw_trails(edit pass, @shot, @palette, view, trail_length.pow(-0.8))
  })

  frame.render_to_texture(width, height, transparent, sampler: with_mipmaps, (edit pass) => {
    pass.camera = view.camera
    pass.fill(pixel => trails.load(pixel.column(), pixel.row()).rgb())
    swarm.draw_balls(edit pass, @shot, @palette, view)
    swarm.draw_beads(edit pass, @shot, @palette.for_beads(), view)
  })
}

pub fn World.draw_map(self, canvas: HTMLCanvasElement) {
  var frame = g.Frame.new(canvas)
  pixel_size = 1 / F32(frame.height)
  bounces = @gather_bounces(edit frame, pixel_size)
  (course, patch) = (@preview?.course else @shot.course, @patch)
  frame.render_to_screen(black, (edit pass) => {
    pass.camera = plot.camera
    pass.fill(
      pixel => plot.paper_at(course, pixel.uv, pixel_size)
        + patch.color_at(pixel.uv, pixel_size)
        + light.develop(bounces.sample(pixel.uv).rgb())
    )
    @track.draw_marks(edit pass)
  })
}

fn World.gather_bounces(self, edit frame: g.Frame, pixel_size: F32) -> g.Texture {
  if @preview is some(preview) {
    return frame.render_to_texture(frame.width, frame.height, transparent, (edit pass) => {
      pass.camera = plot.camera
      preview.draw_bounces(edit pass)
    })
  }

  dimming: F32 = if @patch.is_empty() { 1 } else { 0.45 }
  earlier = film.expose(edit frame, bounces_key, @shot.fade_over(plot.memory), (edit pass) => {
    pass.camera = plot.camera
    plot.draw_new_bounces(edit pass, @shot, pixel_size)
  })

  frame.render_to_texture(frame.width, frame.height, transparent, (edit pass) => {
    pass.camera = plot.camera
    pass.fill(pixel => earlier.load(pixel.column(), pixel.row()).rgb() * dimming)
    plot.draw_latest_bounces(edit pass, @shot, @palette, pixel_size)
  })
}
