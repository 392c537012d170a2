// All that's kept on the GPU: what's on show, and the errand that's to replace some of it.
// pictures.stet draws it.
import browser
import graphics as g
import shading { Vec2 }
import ./errand { Errand, Jump }
import ./palette { Palette }
import ./patch { Patch }
import ./scenery { Scenery }
import ./setup { Playable, Setup }
import ./shot { Shot }
import ./timeline { Timeline }
import ./timetable { ticks_per_meter }
import ./traces { Traces }

// A moment that's no further on than this, such as the next step, is just played to.
const short_hop = ticks_per_meter / 20

// `shot` was struck from `setup`, and the scenery is that table's unless it has a preview. There's
// one during a drag, when the errand waits. Otherwise there can only be one while a change is on
// its way.
pub type World {
  pub readonly setup: Setup,
  pub readonly shot: Shot,
  pub readonly traces: Traces,
  pub readonly scenery: Scenery,
  pub readonly patch: Patch,
  pub readonly palette: Palette = palette.plain,
  errand: Errand = Errand(),
}

pub fn World.new(setup: Setup) -> World {
  proved require setup.is_playable()

  World {
    setup,
    shot: Shot.strike(setup),
    traces: Traces(),
    scenery: Scenery(setup),
    patch: Patch([]),
  }
}

pub fn World.fit(edit self, table: HTMLCanvasElement, map: HTMLCanvasElement) {
  claim identical(@shot, old @shot)

  g.resize_to_display(table, most_pixels: 2_500_000)
  g.resize_to_display(map)
  if @traces.fit(table, map) { @errand.interrupt(:resize) }
  @errand.fit(table, map)
}

// Lights the balls that have bounced under the stroke. A new stroke starts the lights afresh.
pub fn World.brush(edit self, stroke: [Vec2], is_new: Bool, lit_count: Int, is_held: Bool) {
  // Clear the brush sends no word of its own, and is known by the stroke's having gone.
  was_cleared = stroke.is_empty() and not @patch.is_empty()
  if is_new or was_cleared {
    @shot.put_out_lights()
    @traces.undergo(if stroke.is_empty() { :clearing(is_held) } else { :new_stroke(is_held) })
    @palette = palette.plain
  }

  if is_new or stroke != @patch.stroke {
    @patch = Patch(stroke)
    @errand.interrupt(:stroke)
  }

  if is_new { @errand.count_stroke_from(@shot.now) }
  if stroke.is_empty() { return }

  @shot.light_up(@patch)
  @palette = @palette.brushed(lit_count)
}

// What's on show stays until `catch_up` has brought the changed shot to the moment. But a key
// that's held down may never let it arrive, so then the curves follow, as in a drag.
pub fn World.change_table(edit self, setup: Setup) {
  proved require setup.is_playable()

  if @is_changing() or @scenery.preview is not none { @show_preview(setup) }
  @errand = Errand(:change(Playable(setup), brushed_at: 0))
}

fn World.is_changing(self) -> Bool { @errand.goal is :change(_, _) }

pub fn World.show_preview(edit self, setup: Setup) {
  proved require setup.is_playable()

  if @scenery.preview?.setup != setup { @scenery = Scenery.with_preview(setup) }
}

// Does a frame's share of getting to the timeline's moment, and returns whether it can now be
// played to. It isn't called during a drag.
pub fn World.catch_up(edit self, timeline: Timeline, trail_length: F32) -> Bool {
  // The shot on show is never one that's part of the way there.
  claim if result { @shot.leads_to(timeline) } else { identical(@shot, old @shot) }

  // The old table's shot is never played on in place of a changed one.
  claim if result and old @errand.goal is :change(changed, _) { identical(@setup, changed.setup) }
  claim if not result and old @errand.goal is :change(_, _) {
    identical(@errand.goal, old @errand.goal)
  } else {
    @errand.goal is not :change(_, _)
  }

  if not @is_changing() {
    // Any preview is left from a drag that changed nothing.
    if @scenery.preview is not none { @scenery = Scenery(@setup) }
    if @shot.leads_to(timeline) and timeline.now - @shot.now <= short_hop {
      @errand.interrupt(:hop)
      return true
    }

    @errand.turn_to(:moment)
  }

  arrived = @errand.work(@shot, @traces, timeline, @patch, @palette, trail_length) else return false
  Jump { trip, traces } = take arrived
  (@shot, @traces) = (trip.arrive(@patch), traces)
  if replace(edit @errand, Errand()).goal is :change(changed, _) {
    (@setup, @scenery) = (changed.setup, Scenery(changed.setup))
  }

  true
}

// Plays on to the timeline's moment. That's one step, and another for each mark on the way.
pub fn World.advance(edit self, timeline: Timeline, trail_length: F32) {
  require @shot.leads_to(timeline)
  claim @shot.is_at(timeline)

  loop {
    @shot.step_toward(timeline, u32.max_value(), @patch)
    @traces.add_trails(@shot, @palette, trail_length)
    @traces.add_bounces(@shot)
    if @shot.is_at(timeline) { return }
  }
}

// Does a frame's share of drawing a held shot's traces again, if they need it. It's only called
// once the World has caught up.
pub fn World.mend_traces(edit self, timeline: Timeline, trail_length: F32) {
  // The shot on show keeps its moment and its turns, and each ball its place and its light.
  claim identical(@shot, old @shot)

  colors = @traces.colors_for_redrawing(@palette) else return
  @errand.turn_to(:redrawing)
  arrived = @errand.work(@shot, @traces, timeline, @patch, colors, trail_length) else return
  @traces = take arrived.traces
}

// A shot that's playing draws new traces as it goes, and one past 1,000 m can't be jumped to.
pub fn World.give_up_mending(edit self) {
  @errand.interrupt(:not_held)
  @traces.undergo(:not_held)
}
