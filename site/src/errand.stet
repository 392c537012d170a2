// The work that's done out of sight, a share in each frame: a jump, with a second set of balls and
// traces. There's only ever one. This file says what it can be for, and when it's given up.
import browser
import ./palette { Palette }
import ./patch { Patch }
import ./setup { Playable }
import ./shot { Shot }
import ./timeline { Timeline }
import ./timetable { Tick }
import ./traces { Traces }
import ./trip { Trip }

// A jump takes this many steps in a frame, so that the page keeps answering.
const steps_per_frame = 8

// Every jump goes to the timeline's moment, and its goal says what's to be shown when it arrives.
pub type Goal =
  // Its balls and its traces.
  | moment
  // Those, and the changed table that it was struck on. The stroke counts from `brushed_at`.
  | change(table: Playable, brushed_at: Tick)
  // Only its traces, since the shot on show is at that moment already.
  | redrawing

pub type Interruption =
  // The stroke has been begun, drawn on or cleared.
  | stroke
  // The pictures have a new size.
  | resize
  // The moment is now so near that it's just played to.
  | hop
  // The shot is playing, or is past 1,000 m.
  | not_held

// A stroke is made at the moment on show, so any jump has to set out again after one.
table gives_up(goal: Goal, interruption: Interruption) -> Bool {
  _          | :stroke              => true
  :moment    | :hop                 => true
  :redrawing | :resize or :not_held => true
  _          | _                    => false
}

pub data Jump { trip: Trip, traces: Traces }

// `shot` and `traces` are those on show.
fn Jump.new(goal: Goal, shot: Shot, traces: Traces, timeline: Timeline) -> Jump {
  claim result.trip.shot.leads_to(timeline)

  trip = match goal {
    :moment => Trip(shot, timeline)
    :change(changed, brushed_at) => Trip.on_changed(changed.setup, timeline, brushed_at)
    :redrawing => Trip.retracing(shot, timeline)
  }

  rolls_on = goal is :moment and shot.leads_to(timeline)
  Jump { trip, traces: if rolls_on { traces.duplicate() } else { traces.blank_like() } }
}

// Takes a frame's share of the steps, and returns whether it has arrived.
fn Jump.go_on(
  edit self,
  timeline: Timeline,
  patch: Patch,
  colors: Palette,
  trail_length: F32,
) -> Bool {
  require @trip.shot.leads_to(timeline)
  claim if result { @trip.shot.is_at(timeline) }

  for _ in 0..steps_per_frame {
    if @trip.step(timeline, patch, trail_length) {
      @traces.add_trails(@trip.shot, colors, trail_length, in_jump: true)
    } else {
      @traces.wipe_trails()
    }

    @traces.add_bounces(@trip.shot)
    if @trip.shot.is_at(timeline) { return true }
  }

  false
}

// There's no `jump` until one sets out, or after it has arrived or been given up. The goal is kept
// meanwhile, so a change can wait.
pub type Errand { pub readonly goal: Goal, jump: Jump? = none }

pub fn Errand.new(take goal: Goal = :moment) -> Errand { Errand { goal } }

// Gives up a jump that has another goal.
pub fn Errand.turn_to(edit self, take goal: Goal) {
  // A change that's waiting is never dropped for a moment or a picture of the old table.
  require @goal is not :change(_, _)

  if goal != @goal { self = Errand(goal) }
}

pub fn Errand.interrupt(edit self, interruption: Interruption) {
  if gives_up(@goal, interruption) { @jump = none }
}

// A stroke that's newer than a change lights the changed shot only from where it was made.
pub fn Errand.count_stroke_from(edit self, moment: Tick) {
  if edit @goal is :change(_, brushed_at) { brushed_at = moment }
}

pub fn Errand.fit(edit self, table: HTMLCanvasElement, map: HTMLCanvasElement) {
  if edit @jump is some(jump) { _ = jump.traces.fit(table, map) }
}

// Does a frame's share of the jump that's under way, or of a new one if that won't do. It hands the
// jump over once it has arrived. `shot` and `traces` are those on show.
pub fn Errand.work(
  edit self,
  shot: Shot,
  traces: Traces,
  timeline: Timeline,
  patch: Patch,
  colors: Palette,
  trail_length: F32,
) -> Jump? {
  claim if result is some(jump) { jump.trip.shot.is_at(timeline) }
  claim identical(@goal, old @goal)

  var jump = match @jump.take() {
    some(earlier) if earlier.trip.will_do_for(timeline, trail_length) => earlier
    else => Jump(@goal, shot, traces, timeline)
  }

  if jump.go_on(timeline, patch, colors, trail_length) { return jump }
  @jump = jump
  none
}
