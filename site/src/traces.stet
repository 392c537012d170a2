// What a shot has left behind it: its trails on the table, and its bounces on the map.
import browser
import graphics as g
import ./film { Film }
import ./framing { Framing }
import ./palette { Palette }
import ./plot
import ./shot { Shot }
import ./swarm

// Under a stroke, the trails from before it are this much as bright, so that lit balls stand out.
const dimming: F32 = 0.5

// Why traces are to be drawn again: a resize has wiped them, or they outlasted a stroke.
type Flaw = wiped | old_stroke

// `has_stroke_colors` is true once a trail has been added under a stroke.
pub type Traces {
  pub readonly trails: Film,
  pub readonly bounces: Film,
  flaw: Flaw? = none,
  has_stroke_colors: Bool = false,
}

pub fn Traces.new() -> Traces { Traces { trails: Film(1, 1), bounces: Film(1, 1) } }

pub fn Traces.duplicate(self) -> Traces {
  Traces {
    trails: @trails.duplicate(),
    bounces: @bounces.duplicate(),
    flaw: @flaw,
    has_stroke_colors: @has_stroke_colors,
  }
}

pub fn Traces.blank_like(self) -> Traces {
  Traces { trails: @trails.blank_like(), bounces: @bounces.blank_like() }
}

// Only a shot that's held at a moment can have its traces drawn again. `not_held` is a frame in
// which it's playing, or is past 1,000 m.
pub type Event = resize | new_stroke(is_held: Bool) | clearing(is_held: Bool) | not_held

// This alone decides whether the trails on show are kept, wiped or to be drawn again.
pub fn Traces.undergo(edit self, event: Event) {
  match event {
    // Both films have started afresh at their new size.
    :resize => @flaw = :wiped

    // Whole trails that no stroke has colored will do as they are, and `trail_strength` dims them.
    :new_stroke(true) if @flaw is none and not @has_stroke_colors => {}

    // Any others stay in view until they've been drawn again.
    :new_stroke(true) | :clearing(true) => @flaw = :old_stroke

    // Nothing will be drawn again, so what's left from another stroke has to go.
    :new_stroke(false) | :clearing(false) => @wipe_trails()
    :not_held => if @flaw.take() == :old_stroke { @wipe_trails() }
  }
}

// How much of the trails' light is to be shown. Plain ones are dimmed under a stroke.
pub fn Traces.trail_strength(self, palette: Palette) -> F32 {
  if @has_stroke_colors or palette.is_plain() { 1 } else { dimming }
}

// The colors in which they're to be drawn again, or none if they needn't be. In a new stroke's
// colors, the trails of all but the lit balls would go out of sight.
pub fn Traces.colors_for_redrawing(self, current: Palette) -> Palette? {
  @flaw.map(flaw => if flaw == :old_stroke { palette.plain } else { current })
}

// Returns whether either picture was wiped.
pub fn Traces.fit(edit self, table: HTMLCanvasElement, map: HTMLCanvasElement) -> Bool {
  lost_trails = @trails.fit(g.Extent(table.width), g.Extent(table.height))
  lost_bounces = @bounces.fit(g.Extent(map.width), g.Extent(map.height))
  if lost_trails or lost_bounces { @undergo(:resize) }
  lost_trails or lost_bounces
}

pub fn Traces.wipe_trails(edit self) {
  @trails.wipe()
  @has_stroke_colors = false
}

// Adds the shot's last step. A trail fades to about a third over `trail_length` meters. A jump's
// steps are long enough to show as bands, unless it fades along each of them too.
pub fn Traces.add_trails(
  edit self,
  shot: Shot,
  palette: Palette,
  trail_length: F32,
  in_jump: Bool = false,
) {
  fading = if in_jump { 1 / trail_length } else { 0 }
  view = Framing(F64(@trails.picture.width), F64(@trails.picture.height))
  var kept = shot.fade_over(trail_length)
  if shot.now > shot.before and not palette.is_plain() {
    kept *= @trail_strength(palette)
    @has_stroke_colors = true
  }

  @trails.expose(kept, (edit pass) => {
    pass.camera = view.camera
    swarm.draw_trails(edit pass, shot, palette, view, trail_length.pow(-0.8), fading)
  })
}

pub fn Traces.add_bounces(edit self, shot: Shot) {
  pixel_size = 1 / F32(@bounces.picture.height)
  @bounces.expose(shot.fade_over(plot.memory), (edit pass) => {
    pass.camera = plot.camera
    plot.draw_new_bounces(edit pass, shot, pixel_size)
  })
}
