// Which leg a ball is on, and whether it has fallen. Only the functions here can change that. They
// have no floats, so their claims hold on any GPU, whatever lengths the geometry comes up with.
import ./tally { Place, on_table }
import ./timetable { Leg, Tick }

pub type Journey { pub readonly leg: Leg, pub readonly place: Place = on_table }

// Every ball is struck as the clock starts.
pub fn Journey.new(length: u32) -> Journey {
  claim result.place == 0 and result.leg.start == 0 and result.leg.length == length

  Journey { leg: Leg.starting(0, length) }
}

pub fn Journey.is_rolling(self) -> Bool {
  claim result == (@place == 0)

  @place == on_table
}

// Whether the ball has come to the end of its leg, and has yet to bounce or fall.
pub fn Journey.is_due(self, now: Tick) -> Bool {
  claim result == (@place == 0 and @leg.start + @leg.length <= now)

  @is_rolling() and @leg.end() <= now
}

// The ball falls at the end of its leg, and no sooner. One that has fallen can't change pockets.
pub fn Journey.fall(edit self, now: Tick, pocket: Place) {
  claim @place == (if old @is_due(now) { pocket } else { old @place }) and @leg == old @leg

  if @is_due(now) { @place = pocket }
}

// The ball leaves its leg for a new one, by a bounce or by being turned back.
pub fn Journey.turn(edit self, now: Tick, length: u32) {
  claim @place == old @place
  claim if @is_rolling() { @leg.length == length } else { @leg == old @leg }

  // The time from one leg's start to the next's is exactly the distance that was rolled on it.
  claim if @is_rolling() { @leg.start - old @leg.start == old @leg.covered(now) }

  if not @is_rolling() { return }
  @leg = if @is_due(now) { @leg.next(length) } else { Leg.starting(max(now, @leg.start), length) }
}

test "a turn in the middle of a leg is made at once, and a late one is made as of the leg's end" {
  var journey = Journey(10)
  journey.turn(4, 20)
  expect journey.leg == Leg.starting(4, 20)
  journey.turn(99, 5)
  expect journey.leg == Leg.starting(24, 5)
}
