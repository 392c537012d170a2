// When a ball is where, in whole numbers.
//
// No ball has a speed of its own. There's one clock for the whole shot, and a tick of it is the
// time in which a ball rolls one micrometer. So a time and a distance are the same kind of number.

pub const ticks_per_meter = 1_000_000

// At the page's fastest pace, the clock would take more than ten years to get here.
pub const last_tick = 1 << 52

pub type Tick = Int where 0 <= it <= last_tick

// A straight run from one bounce to the next. It begins at the tick `start`.
pub type Leg { pub readonly start: Tick, pub readonly length: u32 }

pub fn Leg.starting(now: Tick, length: u32) -> Leg {
  claim result.start == now and result.length == length

  Leg { start: now, length }
}

pub fn Leg.end(self) -> Int { @start + @length }

// The leg after a bounce. A bounce takes no time, however late it's noticed.
pub fn Leg.next(self, length: u32) -> Leg {
  require @end() <= last_tick
  claim result.start == @start + @length and result.length == length

  Leg { start: @end(), length }
}

// How far along this leg the ball is.
pub fn Leg.covered(self, now: Tick) -> u32 {
  // Whatever the clock says, the ball isn't past the cushion that the leg ends at.
  claim result <= @length
  claim if @start <= now <= @start + @length { result == now - @start }

  u32((now - @start).clamp(0, @length))
}

// Across a bounce, the distance that's rolled is exactly the time that has passed.
pub proof fn a_bounce_keeps_the_pace(leg: Leg, next_length: u32, before: Tick, after: Tick) {
  require leg.start <= before <= leg.end() <= after <= leg.end() + next_length
  claim leg.length - leg.covered(before) + leg.next(next_length).covered(after) == after - before
}

pub fn to_meters(ticks: u32) -> F32 { F32(ticks) / ticks_per_meter }

// This rounds down, so that a leg never reaches further than was measured.
pub fn to_ticks(meters: F32) -> u32 {
  u32((meters * ticks_per_meter).floor().to_int_clamped(0, 100 * ticks_per_meter))
}

expect Leg.starting(10, 5).covered(12) == 2
expect Leg.starting(10, 5).covered(99) == 5
expect Leg.starting(10, 5).next(7).covered(17) == 2
expect to_ticks(0.25) == 250_000 and to_ticks(-1) == 0
