// Looks for a way to strike the white ball so that its path repeats. The search only proposes, and
// the path's own verdict decides.
import math { tau }
import shading { Vec2, direction, vec2 }
import ./ball { Ball }
import ./course { Course }
import ./path { Path }
import ./setup { Setup }
import ./timetable { ticks_per_meter }

const longest_sought = 12
const directions_tried = 240
const guesses_refined = 8
const refinements = 14

// The step by which slopes are measured, and the largest that's taken at once.
const probe: F32 = 0.0002
const longest_step: F32 = 0.25

// Moving the striker a meter counts for as much as turning this many radians, so that the search
// would sooner turn.
const reluctance: F32 = 3

data Guess { from: Vec2, aim: F32 }

// Each call finds a longer period than the path has now, until it has to start again from 2.
pub fn next_repeat(setup: Setup) -> Setup? {
  claim if result is some(found) { found.is_playable() }
  claim if result is some(found) { Path.of(found).verdict is :repeating(_) }

  current = if Path.of(setup).verdict is :repeating(period) {
    min(period, longest_sought)
  } else {
    2
  }

  for k in 1..longest_sought {
    period = 2 + (current - 2 + k) % (longest_sought - 1)
    if with_period(setup, period) is some(found) and found.is_playable() { return found }
  }

  none
}

fn with_period(setup: Setup, period: Size) -> Setup? {
  course = setup.course()
  for guess in best_guesses(course, setup.striker, period) {
    Guess { from, aim } = refine(course, guess, period) else continue
    found = Setup { ..setup, striker: from, aim }
    if found.is_playable() and repeats_clearly(Path.of(found), period) { return found }
  }

  none
}

// A path that runs right into a corner is passed over, since its two bounces there look like one.
fn repeats_clearly(path: Path, period: Size) -> Bool {
  path.verdict == :repeating(period)
    and path.legs[1..=period].all(ball => ball.journey.leg.length > ticks_per_meter / 50)
}

// The directions that come nearer to repeating than their neighbors do, with the nearest first.
fn best_guesses(course: Course, from: Vec2, period: Size) -> List<Guess> {
  guesses =
    List.filled_by(directions_tried, k => Guess { from, aim: F32(k) * tau / directions_tried })
  misses = guesses.map(guess => miss(course, guess, period)?.length() else F32.max_value())
  var best = List<Int>()
  for k, size in misses {
    (before, after) = (misses[(k - 1).floor_mod(misses.size)], misses[(k + 1) % misses.size])
    if size < before and size <= after { best.push(k) }
  }

  best.sort_by(k => misses[k].ordered_bits())
  best[..min(best.size, guesses_refined)].map(k => guesses[k])
}

// How far to the side of its start a ball passes after `period` bounces, and by what angle it has
// turned. Both are 0 if it repeats. It's none if the ball is pocketed.
fn miss(course: Course, guess: Guess, period: Size) -> Vec2? {
  heading = direction(guess.aim)
  var ball = Ball.strike(course, guess.from, heading)
  ball.skip(course, period)
  if not ball.is_rolling() { return none }
  vec2(
    ball.heading.cross(ball.from - guess.from),
    heading.cross(ball.heading).atan2(heading.dot(ball.heading)),
  )
}

// `step` has how far to move sideways, and how far to turn.
fn Guess.shifted(self, step: Vec2) -> Guess {
  Guess {
    from: @from + direction(@aim).perpendicular() * (step.x / reluctance),
    aim: @aim + step.y,
  }
}

// This is Newton's method, with damping. Repeating paths often come in whole families, and there
// the undamped equations have no single answer.
fn refine(course: Course, take guess: Guess, period: Size) -> Guess? {
  for _ in 0..refinements {
    error = try miss(course, guess, period)
    if error.length() < 0.00003 { break }

    by_moving = (try miss(course, guess.shifted(vec2(probe, 0)), period) - error) / probe
    by_turning = (try miss(course, guess.shifted(vec2(0, probe)), period) - error) / probe
    step = least_squares(by_moving, by_turning, -error)
    guess = guess.shifted(step * (longest_step / max(step.length(), longest_step)))
  }

  guess
}

// The small x and y that bring a·x + b·y nearest to the goal.
fn least_squares(a: Vec2, b: Vec2, goal: Vec2) -> Vec2 {
  damping = 0.00001 * (a.dot(a) + b.dot(b)) + 0.001
  (aa, ab, bb) = (a.dot(a) + damping, a.dot(b), b.dot(b) + damping)
  vec2(bb * a.dot(goal) - ab * b.dot(goal), aa * b.dot(goal) - ab * a.dot(goal))
    / (aa * bb - ab * ab)
}
