// A slow second opinion on whether a ball keeps the rules. It shares no geometry with the code that
// moves the balls: it solves no equation, but cuts each surface into short straight pieces, in
// F64s, by the textbook formula.
import math { tau }
import shading
import vectors { Vec2, vec2 }
import ./ball { Ball }
import ./course { Course }
import ./cushion { Cushion }
import ./disc { Disc }
import ./inspection { Sighting, sight }
import ./scenes { Scene }
import ./tally { Place, on_table }

const pieces_per_cushion = 200

// In meters. The straight pieces themselves cut inside a tight curve by a part of this.
const slack = 0.0001

// In meters: how far to the side an F32 may put a line, and how far from a surface a ball may turn.
const blur = 0.000001
const turning_room = 0.000005

// In radians, which is 0.006°.
const angle_slack = 0.0001

// A cushion may act this fraction past its ends.
const overhang = 0.0002

type Surface = cushion(Cushion) | post(Disc) | pocket(Disc, place: Place)

// As t runs from 0 to 1, the open table is on the right.
fn Surface.point(self, t: F64) -> Vec2<F64> {
  match self {
    :cushion(cushion) => {
      (a, b, c) = ((1 - t) * (1 - t), 2 * t * (1 - t) * F64(cushion.weight), t * t)
      sum = cushion.start.to_f64() * a + cushion.control.to_f64() * b + cushion.end.to_f64() * c
      sum / (a + b + c)
    }
    :post(disc) | :pocket(disc, _) =>
      disc.center.to_f64() + vec2((t * tau).cos(), -(t * tau).sin()) * F64(disc.radius)
  }
}

fn Surface.place(self) -> Place {
  if self is :pocket(_, number) { number } else { on_table }
}

// A speck of a surface. `normal` points into the open, and `place` is where a ball is afterward.
data Contact { point: Vec2<F64>, normal: Vec2<F64>, place: Place }

fn Contact.mirror(self, heading: Vec2<F64>) -> Vec2<F64> {
  along = @normal.perpendicular()
  along * heading.dot(along) - @normal * heading.dot(@normal)
}

// Finds the specks between two values of t that a line passes through, by halving.
fn Surface.find_contacts(self, seen: Sighting, low: F64, high: F64, edit found: List<Contact>) {
  middle = (low + high) / 2
  (start, point, end) = (@point(low), @point(middle), @point(high))
  (from, heading) = (seen.from.to_f64(), seen.heading.to_f64())
  (left, right) = (heading.cross(start - from), heading.cross(end - from))
  reach = (point - start.mix(end, 0.5)).length() * 2 + blur
  if min(left, right) > reach or max(left, right) < -reach { return }

  (out, onward) = ((point - start).normalize_or_zero(), (end - point).normalize_or_zero())
  is_straight = out.cross(onward).abs() < angle_slack / 10
  is_narrow = (left - right).abs() < blur
  if is_straight and is_narrow and high - low < 0.001 or high - low < 1e-9 {
    normal = (end - start).perpendicular().normalize_or_zero()
    found.push(Contact { point, normal, place: @place() })
  } else {
    @find_contacts(seen, low, middle, edit found)
    @find_contacts(seen, middle, high, edit found)
  }
}

pub type Referee { ring: List<Vec2<F64>>, surfaces: List<Surface>, course: Course }

pub fn Referee.new(course: Course) -> Referee {
  var surfaces = course.cushions.map(cushion => Surface.cushion(cushion))
  ring = surfaces.flat_map(
    surface => List.filled_by(pieces_per_cushion, k => surface.point(F64(k) / pieces_per_cushion))
  )
  for post in course.posts { surfaces.push(:post(post)) }
  for k, pocket in course.pockets { surfaces.push(:pocket(pocket, Place(k + 1))) }
  Referee { ring, surfaces, course }
}

fn distance_to_segment(start: Vec2<F64>, end: Vec2<F64>, point: Vec2<F64>) -> F64 {
  along = (point - start).dot(end - start) / max((end - start).length_squared(), 1e-30)
  (point - start.mix(end, along.clamp(0, 1))).length()
}

fn Referee.is_at_a_cushion(self, point: Vec2<F64>) -> Bool {
  for k, start in @ring {
    if distance_to_segment(start, @ring[(k + 1) % @ring.size], point) <= slack { return true }
  }

  false
}

pub fn Referee.is_on_the_table(self, point: Vec2<F64>) -> Bool {
  var winding = 0
  for k, start in @ring {
    end = @ring[(k + 1) % @ring.size]
    side = (end - start).cross(point - start)
    if start.y <= point.y < end.y and side > 0 { winding += 1 }
    if end.y <= point.y < start.y and side < 0 { winding -= 1 }
  }

  winding == 1 or @is_at_a_cushion(point)
}

// Whether the whole of a leg is on the table and clear of the posts and pockets, at full speed.
fn Referee.is_clear(self, seen: Sighting) -> Bool {
  (from, to) = (seen.from.to_f64(), seen.to.to_f64())

  // Between two crossings of the ring, a leg is all inside or all outside.
  var cuts: List<F64> = [0, 1]
  for k, start in @ring {
    end = @ring[(k + 1) % @ring.size]
    if (to - from).cross(start - from) * (to - from).cross(end - from) < 0 {
      cut = (start - from).cross(end - start) / (to - from).cross(end - start)
      if 0 < cut < 1 { cuts.push(cut) }
    }
  }

  cuts.sort()
  for k in 1..cuts.size {
    if not @is_on_the_table(from.mix(to, (cuts[k - 1] + cuts[k]) / 2)) { return false }
  }

  ((to - from).length() - F64(seen.length) / 1e6).abs() < 0.000002
    and (@course.posts + @course.pockets).all(
      disc => distance_to_segment(from, to, disc.center.to_f64()) > F64(disc.radius) - 0.000002
    )
}

// What a ball is running into at the end of its leg.
fn Referee.contacts(self, seen: Sighting) -> List<Contact> {
  var found = List<Contact>()
  for surface in @surfaces {
    surface.find_contacts(seen, -overhang, 0.5, edit found)
    surface.find_contacts(seen, 0.5, 1 + overhang, edit found)
  }

  found.filter(
    contact => seen.heading.to_f64().dot(contact.normal) < angle_slack
      and (seen.to.to_f64() - contact.point).dot(contact.normal).abs() <= turning_room
  )
}

// Whether a leg is clear, and ends at something. If the ball has fallen, that has to be its pocket.
pub fn Referee.allows(self, seen: Sighting) -> Bool {
  (seen.to - seen.from - seen.heading * (F32(seen.length) / 1e6)).length() < 0.000002
    and seen.heading.length().is_near(1, 0.000001)
    and @is_clear(seen)
    and @contacts(seen).any(contact => seen.place == on_table or seen.place == contact.place)
}

// Whether `after` is what has to come of the leg `before`. The ball falls into the pocket that's at
// its end, or else sets out from there at that very tick, at the angle that it came in.
pub fn Referee.allows_bounce(self, before: Sighting, after: Sighting) -> Bool {
  if before.place != on_table { return after == before }
  if after.place != on_table {
    return after == Sighting { ..before, place: after.place } and @allows(after)
  }

  (coming, going) = (before.heading.to_f64(), after.heading.to_f64())
  after.start == before.start + before.length
    and (after.from - before.to).length() < 0.000001
    and @contacts(before).any(
      contact => contact.place == on_table
        and (going - contact.mirror(coming)).length() <= angle_slack
    )
}

// Whether a ball that was on the leg `before` may be on `after` by now. If it has bounced more than
// once since, only the last leg can be judged.
pub fn Referee.allows_step(self, before: Sighting, after: Sighting, now: Int) -> Bool {
  end = before.start + before.length
  if before.place != on_table or now < end { return after == before }
  if after.start == before.start or after.start == end and after.place == on_table {
    return @allows_bounce(before, after) and @allows(after)
  }

  after.start >= end and @allows(after)
}

// Whether a ball is rolling on the leg that it should be on by now, or has had the time to fall.
pub fn is_on_time(seen: Sighting, now: Int) -> Bool {
  end = seen.start + seen.length
  if seen.place == on_table { seen.start <= now < end } else { end <= now }
}

// Follows a ball for this many bounces, and returns the first leg that it objects to.
pub fn Referee.objection(self, take ball: Ball, bounces: Size) -> Sighting? {
  for _ in 0..bounces {
    before = sight(ball)
    ball.skip(@course, 1)
    if not @allows(before) or not @allows_bounce(before, sight(ball)) { return before }
  }

  none
}

// Where a ball is, and which way it's going.
pub data Motion { at: Vec2<F64>, heading: Vec2<F64> }

// The first place ahead at which a line goes into a surface, to the last digits of an F64.
fn Surface.first_contact(self, ball: Motion) -> Contact? {
  var found = List<Contact>()
  for k in 0..pieces_per_cushion {
    var low = F64(k) / pieces_per_cushion - 1e-9, high = F64(k + 1) / pieces_per_cushion + 1e-9
    if not (@offset(ball, low) < 0 <= @offset(ball, high)) { continue }
    for _ in 0..48 {
      middle = (low + high) / 2
      if @offset(ball, middle) < 0 { low = middle } else { high = middle }
    }

    normal = (@point(low + 1e-6) - @point(low - 1e-6)).perpendicular().normalize_or_zero()
    found.push(Contact { point: @point(low), normal, place: @place() })
  }

  ball.first_of(found)
}

fn Surface.offset(self, ball: Motion, t: F64) -> F64 { ball.heading.cross(@point(t) - ball.at) }

fn Motion.first_of(self, contacts: [Contact]) -> Contact? {
  contacts
    .filter(contact => @heading.dot(contact.point - @at) > -1e-9)
    .min_by(contact => @heading.dot(contact.point - @at).ordered_bits())
}

// How a ball that's struck on a perfect table leaves each bounce, until there are `count` or it
// falls.
pub fn Referee.follow(self, from: Vec2<F32>, aim: F32, count: Int) -> List<Motion> {
  var ball = Motion { at: from.to_f64(), heading: vec2(F64(aim).cos(), F64(aim).sin()) }
  var path = List<Motion>()
  for _ in 0..count {
    contact = ball.first_of(@surfaces.filter_map(surface => surface.first_contact(ball))) else break
    if contact.place != on_table { break }
    ball = Motion { at: contact.point, heading: contact.mirror(ball.heading) }
    path.push(ball)
  }

  path
}

// Whether such a ball is back at its first bounce after this many more.
pub fn Referee.comes_back(self, from: Vec2<F32>, aim: F32, bounces: Size) -> Bool {
  path = @follow(from, aim, bounces + 1)
  path.size > bounces and path[bounces].is_back_at(path[0])
}

// The tolerances that the page states.
pub fn Motion.is_back_at(self, first: Motion) -> Bool {
  (@at - first.at).length() <= 0.001
    and first.heading.cross(@heading).atan2(first.heading.dot(@heading)).abs().to_degrees() <= 0.1
}

// A leg that's struck on one of the tables, and what comes of it.
fn two_legs(scene: Scene, from: Vec2<F32>, toward: Vec2<F32>) -> (Sighting, Sighting) {
  course = scene.setup().course()
  var ball = Ball.strike(course, from, toward)
  before = sight(ball)
  ball.skip(course, 1)
  (before, sight(ball))
}

fn referee_of(scene: Scene) -> Referee { Referee(scene.setup().course()) }

fn longer(seen: Sighting, ticks: Int) -> Sighting {
  length = seen.length + ticks
  Sighting { ..seen, length, to: seen.from + seen.heading * (F32(length) / 1e6) }
}

test "the referee objects to a ball that has the wrong table" {
  (through_the_post, _) = two_legs(:circle, vec2(-0.7, 0), vec2(0.96, 0.28))
  expect not referee_of(:post).allows(through_the_post)
  (through_a_cushion, _) = two_legs(:oval, vec2(0, 0), vec2(1, 0))
  expect referee_of(:oval).allows(through_a_cushion)
  expect not referee_of(:circle).allows(through_a_cushion)
}

test "the referee objects to a leg that stops in the open, or a hundredth of a millimeter out" {
  (in_the_circle, _) = two_legs(:circle, vec2(0, 0), vec2(1, 0))
  expect referee_of(:circle).allows(in_the_circle) and not referee_of(:oval).allows(in_the_circle)

  scene = each(Scene.oval, Scene.post)
  (leg, _) = two_legs(scene, vec2(-0.7, 0), vec2(0.96, 0.28))
  expect referee_of(scene).allows(longer(leg, 0))
  expect not referee_of(scene).allows(longer(leg, each(-10, 10)))
}

test "the referee objects to a bounce at the wrong angle, time or place" {
  scene = each(Scene.oval, Scene.post, Scene.triangle)
  referee = referee_of(scene)
  (before, after) = two_legs(scene, vec2(-0.5, 0.2), vec2(0.96, -0.28))
  expect referee.allows_bounce(before, after)

  hundredth = shading.direction(F32(0.01).to_radians())
  for wrong in [
    Sighting { ..after, heading: after.heading.rotate(hundredth) },
    Sighting { ..after, heading: -before.heading },
    Sighting { ..after, heading: after.heading * 0.999 },
    Sighting { ..after, start: after.start + 1 },
    Sighting { ..after, from: after.from + shading.vec2(0.00001, 0) },
    Sighting { ..before, place: 1 },
  ] {
    expect not referee.allows_bounce(before, wrong)
  }
}

test "the referee objects to the wrong pocket, a bounce off a pocket, and a ball that climbs out" {
  referee = referee_of(:pool)
  (before, sunk) = two_legs(:pool, vec2(0, 0), vec2(0, 1))
  expect sunk.place == 5 and referee.allows_bounce(before, sunk)
  expect not referee.allows_bounce(before, Sighting { ..sunk, place: 2 })
  expect not referee.allows_bounce(sunk, before)

  bounced = Sighting { ..before, from: before.to, heading: -before.heading, start: before.length }
  expect not referee.allows_bounce(before, bounced)
}

test "the referee objects to a ball that's early or late" {
  (before, after) = two_legs(:oval, vec2(0, 0), vec2(1, 0))
  referee = referee_of(:oval)
  expect is_on_time(before, 1_499_000) and not is_on_time(before, 1_501_000)
  expect is_on_time(after, 1_501_000) and not is_on_time(after, 1_499_000)
  expect referee.allows_step(before, after, 1_501_000)
  expect not referee.allows_step(before, after, 1_499_000)
  expect not referee.allows_step(before, Sighting { ..after, start: after.start - 1 }, 1_501_000)
}
