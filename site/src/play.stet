// The loop that moves the world on and draws it, and the figures that it reads back for the page.
import browser
import gpu
import ./brush
import ./gathering { Reach }
import ./inspection { Inspector, Snapshot }
import ./pictures
import ./session
import ./setup { Setup }
import ./shot { Member }
import ./tally { Place, Tally }
import ./timeline { Timeline }
import ./timetable { Tick, to_ticks }
import ./world { World }

// In milliseconds. A hidden tab gets no frames, and doesn't make up for them.
const longest_frame = 250.0
const time_between_counts = 200.0

pub var has_gpu: Bool? = none
var table_canvas: HTMLCanvasElement? = none
var map_canvas: HTMLCanvasElement? = none

// The latest count of the balls. It's replaced whole, so its figures all belong to the moment `at`
// of the shot from `setup`.
pub data Figures {
  setup: Setup? = none,
  at: Tick = 0,
  tally: Tally = Tally(),
  lit: Int = 0,
  gathered_within: F32? = F32(0),
  timeline_length: Tick = Timeline().length(),
}

pub var figures = Figures {}

// Pockets are counted by their numbers, which may stand for others until a changed shot arrives.
pub live are_pockets_counted =
  @figures.setup is not some(counted) or counted.pockets == session.shot_setup.pockets

// Whether the moment that was asked for is still being worked out.
pub var is_on_the_way = false

pub fn use_table_canvas(canvas: HTMLCanvasElement) { @table_canvas = canvas }

pub fn use_map_canvas(canvas: HTMLCanvasElement) { @map_canvas = canvas }

// A browser may take its GPU away, as after a long sleep, and then have none for a while.
task find_gpu {
  loop {
    @has_gpu = await gpu.start()
    if @has_gpu == true {
      await gpu.lost()
      count.stop()
      session.start_over()
      (@has_gpu, @is_on_the_way) = (none, false)
    }

    await sleep(2s)
  }
}

task play {
  run while @has_gpu == true and @table_canvas is some(canvas) and @map_canvas is some(map)

  wishes = await Inspector.wishes()
  var world = new_world(), strikes = session.strikes, changes = session.changes
  var strokes = brush.strokes_begun
  var last_frame = await Window.next_frame(), last_count = 0.0
  loop {
    now = await Window.next_frame()
    seconds = F32(min(now - last_frame, longest_frame) / 1000)
    last_frame = now
    if replace(edit strikes, session.strikes) != session.strikes { world = new_world() }

    world.fit(canvas, map)
    is_new_stroke = replace(edit strokes, brush.strokes_begun) != brush.strokes_begun
    world.brush(brush.stroke, is_new_stroke, @figures.lit, session.is_held)
    if replace(edit changes, session.changes) != session.changes {
      world.change_table(session.shot_setup)
    }

    was_on_the_way = @is_on_the_way
    @is_on_the_way =
      not session.is_dragging and not world.catch_up(session.timeline, session.trail_length)
    if session.is_dragging {
      world.show_preview(session.setup)
    } else if not @is_on_the_way {
      if not session.is_paused { session.play_on(to_ticks(seconds * session.pace)) }
      world.advance(session.timeline, session.trail_length)
      session.note_arrival()
      if session.is_held {
        world.mend_traces(session.timeline, session.trail_length)
      } else {
        world.give_up_mending()
      }
    }

    pictures.draw_table(world, canvas)
    pictures.draw_map(world, map)

    // The figures of a moment that's been gone to or paused at don't wait their turn.
    are_figures_due = (session.is_paused or was_on_the_way)
      and (@figures.at != world.shot.now or @figures.setup != world.setup)
    if are_figures_due and not count.running or now - last_count >= time_between_counts {
      last_count = now
      count(
        copy world.setup,
        world.shot.places(),
        world.shot.reaches(),
        world.shot.lit_count(),
        world.shot.now,
      )
      if wishes is :one_ball_in(spacing) {
        inspect(copy world.setup, world.shot.sample(spacing), world.shot.now)
      }
    }
  }
}

fn new_world() -> World {
  count.stop()
  @figures = Figures {}
  World(session.shot_setup)
}

action count(
  take setup: Setup,
  take places: gpu.Buffer<Place>,
  take reaches: gpu.Buffer<Reach>,
  take lit: gpu.Value<u32>,
  now: Tick,
) {
  skip if running

  timeline_length = session.timeline.length()
  @figures = Figures {
    setup,
    at: now,
    tally: Tally.of(await places.read()),
    lit: await lit.read(),
    gathered_within: gathering.radius(await reaches.read()),
    timeline_length,
  }
}

action inspect(take setup: Setup, take members: gpu.Buffer<Member>, now: Tick) {
  queue if running

  _ = await Inspector.inspect(Snapshot(setup, await members.read(), now))
}
