import shading { Vec2, vec2 }
import ./fixtures { fast_frame, into_a_crack }
import ./inspection { Sighting, sight }
import ./referee { Referee, is_on_time }
import ./reshaping { Tweak, reshaped }
import ./scenes { Scene }
import ./setup { Setup }
import ./tally { Tally }
import ./timeline { Stop, millimeter }

const trails: F32 = 0.5

// A shot with its timeline and its brush, which is moved about as the page does it.
type Reel { shot: Shot, patch: Patch, timeline: Timeline = Timeline() }

fn Reel.new(setup: Setup) -> Reel { Reel { shot: Shot.strike(setup), patch: Patch([]) } }

fn Reel.travel(edit self) { @finish(Trip(@shot, @timeline)) }

fn Reel.change(edit self, setup: Setup, brushed_at: Tick = 0) {
  @finish(Trip.on_changed(setup, @timeline, brushed_at))
}

fn Reel.finish(edit self, take trip: Trip) {
  while not trip.shot.is_at(@timeline) { _ = trip.step(@timeline, @patch, trails) }
  @shot = trip.arrive(@patch)
}

fn Reel.go_to(edit self, millimeters: Int) {
  @timeline.go_to(Stop(millimeters * millimeter))
  @travel()
}

fn Reel.turn_back(edit self) {
  @timeline.turn_back()
  @travel()
}

fn Reel.play(edit self, frames: Int, ticks: u32) {
  for _ in 0..frames {
    @timeline.play(ticks)
    while not @shot.is_at(@timeline) { @shot.step_toward(@timeline, ticks, @patch) }
    @shot.light_up(@patch)
  }
}

fn Reel.brush(edit self, stroke: [Vec2]) {
  @patch = Patch(stroke)
  @shot.put_out_lights()
  @shot.light_up(@patch)
}

fn Reel.balls(self) -> List<(Sighting, Vec2)> {
  @shot.members.items().map(member => (sight(member.ball), member.rebound.end))
}

fn Reel.lit(self) -> List<Bool> { @shot.members.items().map(member => member.is_lit) }

fn differences<T: Equal>(ours: [T], theirs: [T]) -> Int {
  List.filled_by(ours.size, k => k).count(k => ours[k] != theirs[k])
}

test "60 m on the stadium is the same for every ball, however it's reached" {
  set_time_limit(10m)
  setup = Scene.stadium.setup()
  var typed = Reel(setup), played = Reel(setup), wandered = Reel(setup)
  typed.go_to(60_000)

  played.play(224, fast_frame)
  played.play(1, u32(60_000_000 - played.shot.now))
  expect differences(played.balls(), typed.balls()) == 0
  played.play(3, fast_frame)
  played.go_to(60_000)
  expect differences(played.balls(), typed.balls()) == 0

  for millimeters in [80_000, 7000, 59_990, 60_000] { wandered.go_to(millimeters) }
  expect differences(wandered.balls(), typed.balls()) == 0
}

test "a jump's long steps leave no ball late for a turn in a crack" {
  set_time_limit(10m)
  setup = into_a_crack(spread: 0.175)
  var played = Reel(setup), jumped = Reel(setup)
  played.play(21, 50_000)
  played.turn_back()
  played.play(21, 250_000)
  jumped.timeline = played.timeline
  jumped.travel()
  expect jumped.shot.turns == [1_050_000] and differences(jumped.balls(), played.balls()) == 0
}

// Few distances are used, so that a jump often lands on a mark.
type HalfMeters = Int where 0 <= it <= 6
type Move = go_to(HalfMeters) | step_on | play(u8) | turn_back

test "a moment is just as in a fresh shot with the same turns, and keeps the rules" (
  scene: Scene,
  tweaks: [Tweak; 2],
  moves: [Move; 6],
) {
  set_time_limit(10m)
  setup = reshaped(scene, tweaks)
  var reel = Reel(setup), now = 0, marks = List<Int>()
  for move in moves {
    match move {
      :go_to(halves) => {
        now = halves * 500_000
        reel.go_to(halves * 500)
      }
      :step_on => {
        now = (now.ceil_div(1000) + 10) * 1000
        reel.go_to(now / 1000)
      }
      :play(pace) => {
        now += 2 * Int(pace) * 1001
        reel.play(2, u32(pace) * 1001)
      }
      :turn_back => {
        now = now.ceil_div(1000) * 1000
        marks = marks.filter(mark => mark < now) + if marks.has(now) { [] } else { [now] }
        reel.turn_back()
      }
    }
  }

  var fresh = Reel(setup)
  for mark in marks.filter(mark => mark <= now) {
    fresh.shot.advance(u32(mark - fresh.shot.now), fresh.patch)
    fresh.shot.turn_back()
  }

  fresh.shot.advance(u32(now - fresh.shot.now), fresh.patch)
  expect reel.shot.now == now and differences(reel.balls(), fresh.balls()) == 0

  referee = Referee(setup.course())
  for k, (seen, _) in reel.balls() {
    expect is_on_time(seen, now)
    if k % 1000 == 0 { expect referee.allows(seen) }
  }
}

fn Reel.tally(self) -> Tally { Tally.of(@shot.places().items()) }

test "going back takes balls out of pockets, and going on puts the same ones in" {
  set_time_limit(5m)
  var reel = Reel(Scene.pool.setup())
  reel.go_to(5000)
  (tally, balls) = (reel.tally(), reel.balls())
  expect (tally.pocketed() - 34_615).abs() <= 20
  reel.go_to(2000)
  expect (reel.tally().pocketed() - 11_320).abs() <= 20
  reel.go_to(1000)
  expect reel.tally().pocketed() == 0
  reel.go_to(5000)
  expect reel.tally() == tally and differences(reel.balls(), balls) == 0
}

test "a jump forward lights just the balls that playing would have" {
  set_time_limit(10m)
  var jumped = Reel(each(Scene.triangle, Scene.pool).setup())
  jumped.go_to(3000)
  jumped.turn_back()
  jumped.go_to(2000)
  jumped.brush([vec2(0.3, 0.6)])
  var played = copy jumped
  jumped.go_to(20_000)
  played.play(72, 250_000)
  expect differences(jumped.lit(), played.lit()) == 0

  // The latest bounces alone would have lit far fewer.
  played.brush([vec2(0.3, 0.6)])
  expect jumped.lit().count(is_lit => is_lit) > 2 * played.lit().count(is_lit => is_lit) > 0
}

test "a jump back keeps the lit balls, and adds only those whose latest bounce is under the brush" {
  set_time_limit(5m)
  (setup, stroke) = (Scene.triangle.setup(), [vec2(0.2, 0.6), vec2(0.6, 0.4)])
  var reel = Reel(setup), fresh = Reel(setup)
  reel.go_to(9000)
  reel.brush(stroke)
  fresh.go_to(6000)
  fresh.brush(stroke)
  (before, added) = (reel.lit(), fresh.lit())
  expect differences(before, added) > 1000

  reel.go_to(6000)
  expect differences(reel.lit(), List.filled_by(before.size, k => before[k] or added[k])) == 0
}

test "a trip that has to start from the strike lights balls only from where the shot left off" {
  set_time_limit(5m)
  var jumped = Reel(Scene.triangle.setup())
  jumped.go_to(4000)
  jumped.brush([vec2(0.2, 0.6), vec2(0.6, 0.4)])
  var played = copy jumped
  played.play(8, 250_000)

  // The mark is made, and then removed just as 6 m is asked for.
  jumped.turn_back()
  jumped.timeline.turn_back()
  jumped.go_to(6000)
  expect differences(jumped.lit(), played.lit()) == 0
}

test "a trip goes on to a new moment, unless it has passed it, its trails or a new mark" {
  var timeline = Timeline()
  timeline.go_to(6_000_000)
  var trip = Trip(Shot.strike(Scene.oval.setup()), timeline)
  expect not trip.step(timeline, Patch([]), trails) and trip.shot.now == 2_000_000
  for (stop, will_do) in [(9_000_000, true), (5_500_000, true), (5_499_000, false), (0, false)] {
    timeline.go_to(Stop(stop))
    expect trip.will_do_for(timeline, trails) == will_do
  }

  timeline.go_to(6_000_000)
  timeline.turn_back()
  expect not trip.will_do_for(timeline, trails)
}

test "a changed shot has the balls and the lights that playing it from its strike would have" {
  set_time_limit(5m)
  scene = each(Scene.oval, Scene.post, Scene.pool)
  setup = reshaped(scene, [Tweak { handle: 0, x: 30, y: -50, adds: :pocket }])
  stroke = [vec2(0.1, 0.3), vec2(0.9, 0.6)]
  var changed = Reel(scene.setup()), played = Reel(setup)
  changed.go_to(3000)
  changed.turn_back()
  changed.go_to(4500)
  changed.brush(stroke)
  lit_before = changed.lit()
  changed.change(setup)

  played.brush(stroke)
  played.play(4, 750_000)
  played.turn_back()
  played.play(2, 750_000)
  expect changed.shot.now == 4_500_000 and changed.shot.turns == [3_000_000]
  expect differences(changed.balls(), played.balls()) == 0
  expect differences(changed.lit(), played.lit()) == 0
  expect setup != scene.setup() and differences(changed.lit(), lit_before) > 1000
}

test "a stroke that's newer than a change lights the changed shot from where it was made" {
  set_time_limit(5m)
  (setup, stroke) = (Scene.triangle.setup(), [vec2(0.2, 0.6), vec2(0.6, 0.4)])
  millimeters = each(2000, 4000, 6000)
  var changed = Reel(Scene.oval.setup()), brushed = Reel(setup)
  changed.go_to(millimeters)
  changed.brush(stroke)
  changed.change(setup, brushed_at: 4_000_000)

  brushed.go_to(min(millimeters, 4000))
  brushed.brush(stroke)
  brushed.go_to(millimeters)
  expect differences(changed.lit(), brushed.lit()) == 0 and brushed.lit().has(true)
}
