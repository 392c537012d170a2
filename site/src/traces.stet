// What a shot has left behind it: its trails on the table, and its bounces on the map.
import browser
import graphics as g
import ./film { Film }
import ./framing { Framing }
import ./palette { Palette }
import ./plot
import ./shot { Shot }
import ./swarm

// Under a stroke, the trails from before it are this much as bright, so that lit balls stand out.
const dimming: F32 = 0.5

// Why traces are to be drawn again: a resize has wiped them, or they outlasted a stroke.
pub type Flaw = wiped | old_stroke

// `is_brushed` says whether the trails have a stroke's colors.
pub type Traces {
  pub readonly trails: Film,
  pub readonly bounces: Film,
  pub readonly flaw: Flaw? = none,
  is_brushed: Bool = false,
}

pub fn Traces.new() -> Traces { Traces { trails: Film(1, 1), bounces: Film(1, 1) } }

pub fn Traces.duplicate(self) -> Traces {
  Traces {
    trails: @trails.duplicate(),
    bounces: @bounces.duplicate(),
    flaw: @flaw,
    is_brushed: @is_brushed,
  }
}

pub fn Traces.blank_like(self) -> Traces {
  Traces { trails: @trails.blank_like(), bounces: @bounces.blank_like() }
}

// Returns whether either picture was wiped.
pub fn Traces.fit(edit self, table: HTMLCanvasElement, map: HTMLCanvasElement) -> Bool {
  lost_trails = @trails.fit(g.Extent(table.width), g.Extent(table.height))
  lost_bounces = @bounces.fit(g.Extent(map.width), g.Extent(map.height))
  if lost_trails or lost_bounces { @flaw = :wiped }
  lost_trails or lost_bounces
}

pub fn Traces.wipe_trails(edit self) {
  @trails.wipe()
  @is_brushed = false
}

// Keeps the trails in view when a stroke is begun or cleared. Whole ones that no stroke has colored
// will do as they are for a new stroke.
pub fn Traces.outlast_stroke(edit self, is_cleared: Bool) {
  if is_cleared or @is_brushed or @flaw is not none { @flaw = :old_stroke }
}

// For when they won't be drawn again.
pub fn Traces.accept_flaw(edit self) {
  if @flaw.take() == :old_stroke { @wipe_trails() }
}

// How much of the trails' light is to be shown.
pub fn Traces.trail_strength(self, palette: Palette) -> F32 {
  if @is_brushed or palette.is_plain() { 1 } else { dimming }
}

// Adds the shot's last step. A trail fades to about a third over `trail_length` meters. A jump's
// steps are long enough to show as bands, unless it fades along each of them too.
pub fn Traces.add_trails(
  edit self,
  shot: Shot,
  palette: Palette,
  trail_length: F32,
  in_jump: Bool = false,
) {
  fading = if in_jump { 1 / trail_length } else { 0 }
  view = Framing(F64(@trails.picture.width), F64(@trails.picture.height))
  var kept = shot.fade_over(trail_length)
  if shot.now > shot.before and not palette.is_plain() {
    kept *= @trail_strength(palette)
    @is_brushed = true
  }

  @trails.expose(kept, (edit pass) => {
    pass.camera = view.camera
    swarm.draw_trails(edit pass, shot, palette, view, trail_length.pow(-0.8), fading)
  })
}

pub fn Traces.add_bounces(edit self, shot: Shot) {
  pixel_size = 1 / F32(@bounces.picture.height)
  @bounces.expose(shot.fade_over(plot.memory), (edit pass) => {
    pass.camera = plot.camera
    plot.draw_new_bounces(edit pass, shot, pixel_size)
  })
}
