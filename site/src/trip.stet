// A jump to another moment. Turning back isn't exact on a chaotic table, so the only sure way to a
// moment is to roll there: on from the shot if it leads there, and otherwise from the strike.
//
// The trip rolls balls of its own, so nothing has changed if it's given up.
import ./patch { Patch }
import ./setup { Setup }
import ./shot { Shot }
import ./timeline { Timeline }
import ./timetable { Tick, ticks_per_meter, to_ticks }

// This is as long as a slow frame at the top pace, so a ball is no likelier to be late in a jump.
const longest_step = 4 * ticks_per_meter

// A step's trail has only its first and last legs, so those that leave one are kept short.
const longest_step_with_trail = ticks_per_meter / 2

// Even the trail of a thin fan has faded away after this many of its lengths.
const lengths_that_show = 7

// Which balls the brush lights on the way.
type Lighting =
  // None, so the same ones are lit all the way.
  | unchanged
  // Those that bounce under it after this moment. The shot has already been that far.
  | after(Tick)
  // The same, and those whose latest bounce is under it then, as if the stroke were made there.
  | brushed_at(Tick)

// No trail was left until `dark_until`.
pub type Trip {
  pub readonly shot: Shot,
  turns: List<Tick>,
  lighting: Lighting,
  no_patch: Patch,
  dark_until: Tick = 0,
}

pub fn Trip.new(from: Shot, timeline: Timeline) -> Trip {
  claim result.shot.leads_to(timeline)

  Trip {
    shot: if from.leads_to(timeline) { from } else { from.struck_again() },
    turns: timeline.turns,
    lighting: :after(min(from.now, timeline.parting(from.turns))),
    no_patch: Patch([]),
  }
}

// A trip from the strike of a changed table, whose balls have yet to be brushed.
pub fn Trip.on_changed(setup: Setup, timeline: Timeline, brushed_at: Tick) -> Trip {
  proved require setup.is_playable()
  claim result.shot.leads_to(timeline)

  Trip {
    shot: Shot.strike(setup),
    turns: timeline.turns,
    lighting: :brushed_at(brushed_at),
    no_patch: Patch([]),
  }
}

// A trip from the strike that's only made for its traces.
pub fn Trip.retracing(shot: Shot, timeline: Timeline) -> Trip {
  claim result.shot.leads_to(timeline)

  Trip {
    shot: shot.struck_again(),
    turns: timeline.turns,
    lighting: :unchanged,
    no_patch: Patch([]),
  }
}

// Whether it can go on to a moment that was asked for after it set out. If it had to start over at
// each move of a drag, it might never arrive.
pub fn Trip.will_do_for(self, timeline: Timeline, trail_length: F32) -> Bool {
  @turns == timeline.turns
    and @shot.leads_to(timeline)
    and @dark_until <= max(timeline.now - lengths_that_show * Int(to_ticks(trail_length)), 0)
}

// Returns whether this step is near enough to the end to leave a trail. Trails begin one length
// sooner than they need to, in case the end is moved back a little.
pub fn Trip.step(edit self, timeline: Timeline, patch: Patch, trail_length: F32) -> Bool {
  require @shot.leads_to(timeline)
  claim @shot.leads_to(timeline)

  (now, length) = (@shot.now, Int(to_ticks(trail_length)))
  until_trails = timeline.now - (lengths_that_show + 1) * length - now
  leaves_trail = until_trails <= 0
  ticks = if leaves_trail {
    min(length / 2, longest_step_with_trail)
  } else {
    min(until_trails, longest_step)
  }

  match @lighting {
    :unchanged => @shot.step_toward(timeline, u32(ticks), @no_patch)
    :after(start) | :brushed_at(start) if now < start => {
      @shot.step_toward(timeline, u32(min(ticks, start - now)), @no_patch)
      if @lighting == :brushed_at(@shot.now) { @shot.light_up(patch) }
    }
    else => @shot.step_toward(timeline, u32(ticks), patch)
  }

  if not leaves_trail { @dark_until = @shot.now }
  leaves_trail
}

// The shot at the end of the trip. Each ball whose latest bounce is in the patch is lit too.
pub fn Trip.arrive(take self, patch: Patch) -> Shot {
  var shot = take @shot
  shot.light_up(patch)
  shot
}
