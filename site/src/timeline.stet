// The moment that the shot is to be at, and the marks at which it turns back. With the table,
// that's all there is to say about where every ball is.
import ./timetable { Tick, last_tick, ticks_per_meter }

pub const millimeter = ticks_per_meter / 1000

pub type Timeline { pub readonly now: Tick = 0, pub readonly turns: List<Tick> = [] }
  claim every later in 0..@turns.size {
    every earlier in 0..later { @turns[earlier] < @turns[later] }
  }

pub fn Timeline.new() -> Timeline {
  claim result.now == 0 and result.turns.is_empty()

  Timeline {}
}

pub fn Timeline.play(edit self, ticks: u32) {
  claim @now == min(old @now + ticks, last_tick) and @turns == old @turns

  @now = min(@now + ticks, last_tick)
}

// Rolls on to a whole millimeter, which is a moment that a person can ask for again.
pub fn Timeline.settle(edit self) {
  claim 0 <= @now - old @now < millimeter and (@now % millimeter == 0 or @now == last_tick)
  claim @turns == old @turns

  @now = min(@now.ceil_div(millimeter) * millimeter, last_tick)
}

pub fn Timeline.turn_back(edit self) {
  claim 0 <= @now - old @now < millimeter and (@now % millimeter == 0 or @now == last_tick)

  // Earlier marks stay and later ones go. This moment gains a mark, or loses the one that it had.
  claim every turn: Tick {
    @turns.has(turn)
      == if turn == @now {
        not (old @turns).has(turn)
      } else {
        turn < @now and (old @turns).has(turn)
      }
  }

  @settle()
  now = @now
  was_marked = @turns.has(now)
  @turns.retain(turn => turn < now)
  if not was_marked { @turns.push(now) }
}

test "a turn drops the later marks, and one on a mark removes it" {
  var timeline = Timeline { now: 2000, turns: [1000, 3000, 4000] }
  timeline.turn_back()
  expect timeline.turns == [1000, 2000]
  timeline.turn_back()
  expect timeline.turns == [1000]
  timeline.play(1)
  timeline.turn_back()
  expect timeline.turns == [1000, 3000] and timeline.now == 3000
}
