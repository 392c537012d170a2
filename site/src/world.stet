// All that's kept on the GPU, and how it's moved on. pictures.stet draws it.
import browser
import graphics as g
import shading { Vec2 }
import ./palette { Palette }
import ./patch { Patch }
import ./scenery { Scenery }
import ./setup { Playable, Setup }
import ./shot { Shot }
import ./timeline { Timeline }
import ./timetable { Tick, ticks_per_meter }
import ./traces { Traces }
import ./trip { Trip }

// A jump takes this many steps in a frame, so that the page keeps answering.
const steps_per_frame = 8

// A moment that's no further on than this, such as the next step, is just played to.
const short_hop = ticks_per_meter / 20

// A jump that's under way. Nothing of it is shown until it arrives.
data Jump { trip: Trip, traces: Traces }

// Takes a frame's share of the steps, and returns whether it has arrived.
fn Jump.go_on(
  edit self,
  timeline: Timeline,
  patch: Patch,
  colors: Palette,
  trail_length: F32,
) -> Bool {
  require @trip.shot.leads_to(timeline)
  claim if result { @trip.shot.is_at(timeline) }

  for _ in 0..steps_per_frame {
    if @trip.step(timeline, patch, trail_length) {
      @traces.add_trails(@trip.shot, colors, trail_length, in_jump: true)
    } else {
      @traces.wipe_trails()
    }

    @traces.add_bounces(@trip.shot)
    if @trip.shot.is_at(timeline) { return true }
  }

  false
}

// A table that's to replace the one on show, when a jump from its strike arrives.
data Change { table: Playable, brushed_at: Tick = 0 }

// `shot` was struck from `setup`.
// `retrace` is a jump to the moment on show, of which only the traces will be kept.
pub type World {
  pub readonly setup: Setup,
  pub readonly shot: Shot,
  pub readonly traces: Traces,
  pub readonly scenery: Scenery,
  pub readonly patch: Patch,
  pub readonly palette: Palette = palette.plain,
  jump: Jump? = none,
  retrace: Jump? = none,
  change: Change? = none,
}

pub fn World.new(setup: Setup) -> World {
  proved require setup.is_playable()

  World {
    setup,
    shot: Shot.strike(setup),
    traces: Traces(),
    scenery: Scenery(setup),
    patch: Patch([]),
  }
}

pub fn World.fit(edit self, table: HTMLCanvasElement, map: HTMLCanvasElement) {
  claim identical(@shot, old @shot)

  g.resize_to_display(table, most_pixels: 2_500_000)
  g.resize_to_display(map)
  if @traces.fit(table, map) { @retrace = none }
  if edit @jump is some(jump) { _ = jump.traces.fit(table, map) }
}

// Plays on to the timeline's moment. That's one step, and another for each mark on the way.
pub fn World.advance(edit self, timeline: Timeline, trail_length: F32) {
  require @shot.leads_to(timeline)
  claim @shot.is_at(timeline)

  loop {
    @shot.step_toward(timeline, u32.max_value(), @patch)
    @traces.add_trails(@shot, @palette, trail_length)
    @traces.add_bounces(@shot)
    if @shot.is_at(timeline) { return }
  }
}

// What's on show stays until `catch_up` has brought the changed shot to the moment. But a key
// that's held down may never let it arrive, so then the curves follow, as in a drag.
pub fn World.change_table(edit self, setup: Setup) {
  proved require setup.is_playable()

  if @change is not none or @scenery.preview is not none { @show_preview(setup) }
  (@change, @jump) = (Change { table: Playable(setup) }, none)
}

// Does a frame's share of getting to the timeline's moment, and returns whether it can now be
// played to.
pub fn World.catch_up(edit self, timeline: Timeline, trail_length: F32) -> Bool {
  // The shot on show is never one that's part of the way there.
  claim if result { @shot.leads_to(timeline) } else { identical(@shot, old @shot) }

  // The old table's shot is never played on in place of a changed one.
  claim if result and old @change is some(change) { identical(@setup, change.table.setup) }
  claim if result { @change is none } else { identical(@change, old @change) }

  under_way = @jump.take()
  goes_on = @change is none and @shot.leads_to(timeline)
  if @change is none and @scenery.preview is not none { @scenery = Scenery(@setup) }
  if goes_on and timeline.now - @shot.now <= short_hop { return true }

  @retrace = none
  var jump = match take under_way {
    some(earlier) if earlier.trip.will_do_for(timeline, trail_length) => earlier
    else => Jump {
      trip: match @change {
        some(change) => Trip.on_changed(change.table.setup, timeline, change.brushed_at)
        none => Trip(@shot, timeline)
      },
      traces: if goes_on { @traces.duplicate() } else { @traces.blank_like() },
    }
  }

  if not jump.go_on(timeline, @patch, @palette, trail_length) {
    @jump = jump
    return false
  }

  Jump { trip, traces } = take jump
  (@shot, @traces) = (trip.arrive(@patch), traces)
  if @change.take() is some(change) {
    @setup = change.table.setup
    @scenery = Scenery(@setup)
  }

  true
}

// Does a frame's share of drawing a paused shot's traces again, if they have a flaw.
pub fn World.mend_traces(edit self, timeline: Timeline, trail_length: F32) {
  // The shot on show keeps its moment and its turns, and each ball its place and its light.
  claim identical(@shot, old @shot)

  colors = @traces.colors_for_redrawing(@palette) else return
  var jump = match @retrace.take() {
    some(earlier) if earlier.trip.will_do_for(timeline, trail_length) => earlier
    else => Jump { trip: Trip.retracing(@shot, timeline), traces: @traces.blank_like() }
  }

  if jump.go_on(timeline, @patch, colors, trail_length) {
    @traces = take jump.traces
  } else {
    @retrace = jump
  }
}

// A shot that's playing draws new traces as it goes, and one past 1,000 m can't be jumped to.
pub fn World.leave_traces(edit self) {
  @retrace = none
  @traces.undergo(:release)
}

pub fn World.show_preview(edit self, setup: Setup) {
  proved require setup.is_playable()

  if @scenery.preview?.setup != setup { @scenery = Scenery.with_preview(setup) }
}

// Lights the balls that have bounced under the stroke. A new stroke starts the lights afresh.
pub fn World.brush(edit self, stroke: [Vec2], is_new: Bool, lit_count: Int, is_held: Bool) {
  // Clear the brush sends no word of its own, and is known by the stroke's having gone.
  was_cleared = stroke.is_empty() and not @patch.is_empty()
  if is_new or was_cleared {
    @shot.put_out_lights()
    @traces.undergo(if stroke.is_empty() { :clearing(is_held) } else { :new_stroke(is_held) })
    @palette = palette.plain
  }

  // A stroke is made at the moment on show, so a jump has to set out again from there.
  if is_new or stroke != @patch.stroke { (@patch, @jump, @retrace) = (Patch(stroke), none, none) }
  if is_new and edit @change is some(change) { change.brushed_at = @shot.now }
  if stroke.is_empty() { return }

  @shot.light_up(@patch)
  @palette = @palette.brushed(lit_count)
}
