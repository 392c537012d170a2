// The loop that moves the world on and draws it, and the figures that it reads back for the page.
import browser
import gpu
import ./brush
import ./gathering { Reach }
import ./inspection { Inspector, Snapshot }
import ./pictures
import ./session
import ./setup { Setup }
import ./shot { Member }
import ./tally { Place, Tally }
import ./timeline { Timeline }
import ./timetable { Tick, to_ticks }
import ./world { World }

// In milliseconds. A hidden tab gets no frames, and doesn't make up for them.
const longest_frame = 250.0
const time_between_counts = 200.0

pub var has_gpu: Bool? = none
var table_canvas: HTMLCanvasElement? = none
var map_canvas: HTMLCanvasElement? = none

// The latest count of the balls. It's replaced whole, so its figures all belong to the moment `at`
// of the shot from `setup`.
pub data Figures {
  setup: Setup? = none,
  at: Tick = 0,
  tally: Tally = Tally(),
  lit: Int = 0,
  gathered_within: F32? = F32(0),
  timeline_length: Tick = Timeline().length(),
}

pub var figures = Figures {}

// Pockets are counted by their numbers, which may stand for others until a changed shot arrives.
pub live are_pockets_counted =
  @figures.setup is not some(counted) or counted.pockets == session.shot_setup.pockets

// Whether the moment that was asked for is still being worked out.
pub var is_on_the_way = false

pub fn use_table_canvas(canvas: HTMLCanvasElement) { @table_canvas = canvas }

pub fn use_map_canvas(canvas: HTMLCanvasElement) { @map_canvas = canvas }

// A browser may take its GPU away, as after a long sleep, and then have none for a while.
task find_gpu {
  loop {
    @has_gpu = await gpu.start()
    if @has_gpu == true {
      await gpu.lost()
      count.stop()
      session.start_over()
      (@has_gpu, @is_on_the_way) = (none, false)
    }

    await sleep(2s)
  }
}

// The page counts these as they happen, and the loop looks at each frame for one that has gone up.
// So several of a kind between two frames are as one.
data Deeds { strikes: Int, strokes: Int, changes: Int }

fn deeds_so_far() -> Deeds {
  Deeds { strikes: session.strikes, strokes: brush.strokes_begun, changes: session.changes }
}

task play {
  run while @has_gpu == true and @table_canvas is some(canvas) and @map_canvas is some(map)

  wishes = await Inspector.wishes()
  var world = new_world(), heard = deeds_so_far()
  var last_frame = await Window.next_frame(), last_count = 0.0
  loop {
    now = await Window.next_frame()
    seconds = F32(min(now - last_frame, longest_frame) / 1000)
    last_frame = now

    // The shot moves only once the World has heard all the news. The pictures and the count come
    // after that, in either order, so that they're of the same moment.
    pass_on_news(edit world, edit heard, canvas, map)
    was_on_the_way = @is_on_the_way
    move_shot(edit world, seconds)
    pictures.draw_table(world, canvas)
    pictures.draw_map(world, map)
    if now - last_count >= time_between_counts or is_count_urgent(world, was_on_the_way) {
      last_count = now
      read_back(world, wishes)
    }
  }
}

// Tells the World what has happened since the last frame. The order matters at each step.
fn pass_on_news(
  edit world: World,
  edit heard: Deeds,
  canvas: HTMLCanvasElement,
  map: HTMLCanvasElement,
) {
  latest = deeds_so_far()

  // A strike makes a new World, which has to hear the rest.
  if latest.strikes != heard.strikes { world = new_world() }

  // What a stroke does to the trails depends on whether a resize has wiped them.
  world.fit(canvas, map)

  // A stroke that comes with a change counts as the older, and so lights it from its strike.
  world.brush(brush.stroke, latest.strokes != heard.strokes, @figures.lit, session.is_held)
  if latest.changes != heard.changes { world.change_table(session.shot_setup) }
  heard = latest
}

fn move_shot(edit world: World, seconds: F32) {
  // The shot waits during a drag, and so does any jump.
  if session.is_dragging {
    @is_on_the_way = false
    return world.show_preview(session.setup)
  }

  // The timeline doesn't play on, or get longer, until the World has caught up with it.
  @is_on_the_way = not world.catch_up(session.timeline, session.trail_length)
  if @is_on_the_way { return }

  if not session.is_paused { session.play_on(to_ticks(seconds * session.pace)) }
  world.advance(session.timeline, session.trail_length)
  session.note_arrival()
  if session.is_held {
    world.mend_traces(session.timeline, session.trail_length)
  } else {
    world.give_up_mending()
  }
}

// The figures of a moment that's been gone to or paused at don't wait their turn.
fn is_count_urgent(world: World, was_on_the_way: Bool) -> Bool {
  is_awaited = session.is_paused or was_on_the_way
  are_figures_stale = @figures.at != world.shot.now or @figures.setup != world.setup
  is_awaited and are_figures_stale and not count.running
}

fn read_back(world: World, wishes: Inspector.wishes) {
  shot = world.shot
  count(world.setup, shot.places(), shot.reaches(), shot.lit_count(), shot.now)
  if wishes is :one_ball_in(spacing) { inspect(world.setup, shot.sample(spacing), shot.now) }
}

fn new_world() -> World {
  count.stop()
  @figures = Figures {}
  World(session.shot_setup)
}

action count(
  take setup: Setup,
  take places: gpu.Buffer<Place>,
  take reaches: gpu.Buffer<Reach>,
  take lit: gpu.Value<u32>,
  now: Tick,
) {
  skip if running

  timeline_length = session.timeline.length()
  @figures = Figures {
    setup,
    at: now,
    tally: Tally.of(await places.read()),
    lit: await lit.read(),
    gathered_within: gathering.radius(await reaches.read()),
    timeline_length,
  }
}

action inspect(take setup: Setup, take members: gpu.Buffer<Member>, now: Tick) {
  queue if running

  _ = await Inspector.inspect(Snapshot(setup, await members.read(), now))
}
