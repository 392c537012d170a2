// The moment that the shot is to be at, and the marks at which it turns back. With the table,
// that's all there is to say about where every ball is.
import ./timetable { Tick, last_tick, ticks_per_meter }

pub const millimeter = ticks_per_meter / 1000

// No moment past this can be asked for, though the shot plays on.
pub const longest = 1000 * ticks_per_meter

const shortest = 10 * ticks_per_meter

pub type Stop = Int where 0 <= it <= longest and it % millimeter == 0

pub table Misread | reason: Str {
  blank           | "Type a distance in meters, such as 2.99."
  no_number       | "That isn't a number such as 2.99."
  negative        | "A shot starts at 0 m."
  too_far         | "The timeline ends at 1,000 m."
}

// Reads a number of meters, to the nearest millimeter. A comma could be someone's decimal mark, so
// the only one that's taken is in the "1,000" that the page itself writes.
pub fn read_stop(typed: Str) -> Stop {
  text = typed.trim()
  if text.is_empty() { fail Misread.blank }

  plain = if text.cut('.').0 == "1,000" { text.replace(",", "") } else { Text(text) }
  meters = plain.to_float() else fail Misread.no_number
  if meters < 0 { fail Misread.negative }
  if meters > 1000 { fail Misread.too_far }
  millimeters = (meters * 1000).round().to_int() else panic("it's from 0 to a million")
  Stop(millimeters * millimeter)
}

// `now` may be a moment that the shot has yet to get to, but it has really been to `farthest`.
pub type Timeline {
  pub readonly now: Tick = 0,
  pub readonly turns: List<Tick> = [],
  farthest: Tick = 0,
}
  claim every later in 0..@turns.size {
    every earlier in 0..later { @turns[earlier] < @turns[later] }
  }

pub fn Timeline.new() -> Timeline {
  claim result.now == 0 and result.turns.is_empty()

  Timeline {}
}

pub fn Timeline.length(self) -> Tick {
  claim result == max(10_000_000, min(@farthest, 1_000_000_000))

  @farthest.clamp(shortest, longest)
}

pub fn Timeline.note_arrival(edit self) { @farthest = max(@farthest, @now) }

pub fn Timeline.play(edit self, ticks: u32) {
  claim @now == min(old @now + ticks, last_tick) and @turns == old @turns

  @now = min(@now + ticks, last_tick)
}

pub fn Timeline.go_to(edit self, stop: Stop) {
  claim @now == stop and @turns == old @turns

  @now = stop
}

pub fn Timeline.can_step(self) -> Bool { @now <= longest }

// The moment that's this many millimeters on, or back if it's negative.
pub fn Timeline.stepped(self, millimeters: i8) -> Stop? {
  claim (result is none) == (@now > 1_000_000_000)
  claim if result is some(stop) and @now % 1000 == 0 {
    stop == max(0, min(@now + millimeters * 1000, 1_000_000_000))
  }

  if not @can_step() { return none }
  Stop(((@now.ceil_div(millimeter) + millimeters) * millimeter).clamp(0, longest))
}

// Rolls on to a whole millimeter, which is a moment that a person can ask for again.
pub fn Timeline.settle(edit self) {
  claim 0 <= @now - old @now < millimeter and (@now % millimeter == 0 or @now == last_tick)
  claim @turns == old @turns

  @now = min(@now.ceil_div(millimeter) * millimeter, last_tick)
}

pub fn Timeline.turn_back(edit self) {
  claim 0 <= @now - old @now < millimeter and (@now % millimeter == 0 or @now == last_tick)

  // Earlier marks stay and later ones go. This moment gains a mark, or loses the one that it had.
  claim every turn: Tick {
    @turns.has(turn)
      == if turn == @now {
        not (old @turns).has(turn)
      } else {
        turn < @now and (old @turns).has(turn)
      }
  }

  @settle()
  now = @now
  was_marked = @turns.has(now)
  @turns.retain(turn => turn < now)
  if not was_marked { @turns.push(now) }
}

// The first tick at which a shot that has made these turns would have to leave this timeline.
pub fn Timeline.parting(self, made: [Tick]) -> Tick {
  for k, turn in made {
    marked = @turns.get(k) else return turn
    if marked != turn { return min(marked, turn) }
  }

  @turns.get(made.size) else last_tick
}
