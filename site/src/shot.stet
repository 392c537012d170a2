// The hundred thousand balls, which stay on the GPU.
import gpu
import shading { Vec2, exp }
import ./ball { Ball, allowance }
import ./course { Course }
import ./gathering { Reach }
import ./journey { Journey }
import ./patch { Patch }
import ./setup { Fan, Setup }
import ./tally { Place, shot_size }
import ./timeline { Timeline }
import ./timetable { Tick, last_tick, ticks_per_meter }

// One ball in this many is a bead. It's drawn larger, so that the eye can follow it in the crowd.
pub const bead_spacing = 625
pub const bead_count = shot_size / bead_spacing

pub data Stretch { start: Vec2, end: Vec2 }

// `tint` runs from 0 to 1 across the fan that the balls were struck in. In the last step, the ball
// rolled along `approach`, and if it then bounced, along `rebound`. It had bounced `bounces_before`
// times until then.
pub data Member {
  ball: Ball,
  tint: F32,
  approach: Stretch,
  rebound: Stretch,
  bounces_before: u32 = 0,
  is_lit: Bool = false,
}

// A bounce of the last step, counting back from the latest.
pub fn Member.new_bounce(self, age: u32) -> Vec2? { @ball.bounces.since(@bounces_before, age) }

// The last step took the clock from `before` to `now`. The balls were turned back at each of
// `turns`.
pub type Shot {
  pub readonly course: Course,
  fan: Fan,
  pub readonly members: gpu.Buffer<Member>,
  pub readonly before: Tick = 0,
  pub readonly now: Tick = 0,
  pub readonly turns: List<Tick> = [],
}
  claim @members.size == shot_size
  claim every turn in @turns { turn <= @now }

pub fn Shot.strike(setup: Setup) -> Shot {
  claim result.now == 0 and result.turns.is_empty()

  struck(setup.course(), setup.fan())
}

// The same shot at the moment of its strike, with the same balls lit.
pub fn Shot.struck_again(self) -> Shot {
  claim result.now == 0 and result.turns.is_empty()

  var shot = struck(@course, @fan)
  members = @members
  shot.members.each((k, edit member) => member.is_lit = members.items()[k].is_lit)
  shot
}

fn struck(course: Course, fan: Fan) -> Shot {
  members = gpu.Buffer.filled_by(shot_size, k => {
    tint = F32(k) / shot_size
    ball = Ball.strike(course, fan.from, fan.heading(tint))
    still = Stretch { start: fan.from, end: fan.from }
    Member { ball, tint, approach: still, rebound: still }
  })

  Shot { course, fan, members }
}

// Each ball that bounces in the patch on the way is lit, even if it then falls into a pocket. So
// the length of a step makes no difference to which are.
pub fn Shot.advance(edit self, ticks: u32, patch: Patch) {
  claim @before == old @now and @now == min(old @now + ticks, last_tick)
  claim @turns == old @turns

  (@before, @now) = (@now, min(@now + ticks, last_tick))
  (course, before, now, most_bounces) = (@course, @before, @now, allowance(ticks))
  @members.each((_, edit member) => member.roll(course, patch, before, now, most_bounces))
}

// No proof can follow a GPU's loop that has floats, so the claims about a step are made for one
// ball.
fn Member.roll(
  edit self,
  course: Course,
  patch: Patch,
  before: Tick,
  now: Tick,
  most_bounces: u32,
) {
  claim if not old @ball.is_rolling() { identical(@ball, old @ball) }
  claim if old @ball.journey.leg.start <= now { @ball.journey.leg.start <= now }
  claim if @ball.journey.is_due(now) { Journey.turn.calls.size == most_bounces }

  claim if old @is_lit { @is_lit }

  // This is where it's drawn.
  claim identical(@rebound.end, @ball.position(now))

  leg = @ball.journey.leg
  @bounces_before = @ball.bounces.total
  @approach = Stretch { start: @ball.position(before), end: @ball.position(now) }
  if @ball.roll_watching(course, now, most_bounces, bounce => patch.covers(bounce)) {
    @is_lit = true
  }

  end = @ball.position(now)
  @rebound = Stretch { start: if @ball.journey.leg != leg { @ball.from } else { end }, end }
}

pub fn Shot.turn_back(edit self) {
  claim @now == old @now and @turns == old @turns + [@now]

  (course, now) = (@course, @now)
  @members.each((_, edit member) => member.ball.turn_back(course, now))
  @turns.push(now)
}

// Whether going on from here comes to the timeline's moment, with just the turns that it marks.
pub fn Shot.leads_to(self, timeline: Timeline) -> Bool {
  @turns.size <= timeline.turns.size
    and timeline.turns[..@turns.size] == @turns
    and @now <= @next_stop(timeline)
}

pub fn Shot.is_at(self, timeline: Timeline) -> Bool {
  // The balls have turned once at each mark up to this moment, itself included, and nowhere else.
  claim result
    == (@now == timeline.now and @turns == timeline.turns.filter(turn => turn <= timeline.now))

  @leads_to(timeline) and @now == timeline.now and not @is_due_to_turn(timeline)
}

fn Shot.is_due_to_turn(self, timeline: Timeline) -> Bool { timeline.turns.get(@turns.size) == @now }

fn Shot.next_stop(self, timeline: Timeline) -> Tick {
  min(timeline.turns.get(@turns.size) else timeline.now, timeline.now)
}

// A step ends at the next mark, and the one after begins with the turn. Playing and jumping both go
// by this, so the same shaders do the same sums for each ball, wherever the steps fall.
pub fn Shot.step_toward(edit self, timeline: Timeline, most_ticks: u32, patch: Patch) {
  require @leads_to(timeline)

  // It never goes past the moment or misses a mark, and it always gets somewhere.
  claim @leads_to(timeline) and old @now <= @now <= min(old @now + most_ticks, timeline.now)
  claim if most_ticks > 0 and not old @is_at(timeline) {
    @now > old @now or @turns.size > old @turns.size
  }

  if @is_due_to_turn(timeline) { @turn_back() }
  @advance(u32(min(@next_stop(timeline) - @now, most_ticks)), patch)
}

// Lights each rolling ball whose latest bounce is in the patch. It then stays lit.
pub fn Shot.light_up(edit self, patch: Patch) {
  @members.each((_, edit member) => {
    if not member.ball.is_rolling() { return }
    if member.ball.bounces.latest() is some(bounce) and patch.covers(bounce) {
      member.is_lit = true
    }
  })
}

pub fn Shot.put_out_lights(edit self) { @members.each((_, edit member) => member.is_lit = false) }

// How much is left after the last step of something that fades to about a third over this many
// meters.
pub fn Shot.fade_over(self, meters: F32) -> F32 {
  exp(F32(@before - @now) / ticks_per_meter / meters)
}

// Where each ball is at this moment, for the page to read back and count.
pub fn Shot.places(self) -> gpu.Buffer<Place> {
  members = @members
  gpu.Buffer.filled_by(shot_size, k => members.items()[k].ball.journey.place)
}

pub fn Shot.reaches(self) -> gpu.Buffer<Reach> {
  members = @members
  gathering.reaches(k => {
    member = members.items()[k]
    if member.ball.is_rolling() { member.rebound.end } else { none }
  })
}

pub fn Shot.lit_count(self) -> gpu.Value<u32> {
  @members.count(member => member.is_lit and member.ball.is_rolling())
}

// One ball in every `spacing`, for a test to read back.
pub fn Shot.sample(self, spacing: Int) -> gpu.Buffer<Member> {
  members = @members
  gpu.Buffer.filled_by(shot_size / spacing, k => members.items()[k * spacing])
}
