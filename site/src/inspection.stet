// Lets a page test see the balls that are on the GPU, whose floats aren't the CPU's. Outside a test
// nobody is looking, and nothing is read back for this.
import shading { Vec2 }
import ./ball { Ball }
import ./setup { Setup }
import ./shot { Member }
import ./tally { Place }
import ./timetable { Tick }

// The leg that a ball is on, and whether it has fallen at the end of it.
pub data Sighting { from: Vec2, heading: Vec2, to: Vec2, start: Int, length: Int, place: Place }

pub fn sight(ball: Ball) -> Sighting {
  leg = ball.journey.leg
  Sighting {
    from: ball.from,
    heading: ball.heading,
    to: ball.target(),
    start: leg.start,
    length: leg.length,
    place: ball.journey.place,
  }
}

// Some of the balls in one frame, where each of them is drawn, and whether it's lit.
pub data Snapshot {
  setup: Setup,
  now: Tick,
  balls: List<Sighting>,
  drawn_at: List<Vec2>,
  lit: List<Bool>,
}

pub fn Snapshot.new(take setup: Setup, members: [Member], now: Tick) -> Snapshot {
  Snapshot {
    setup,
    now,
    balls: members.map(member => sight(member.ball)),
    drawn_at: members.map(member => member.rebound.end),
    lit: members.map(member => member.is_lit),
  }
}

pub port Inspector {
  wishes() within 1m -> nothing | one_ball_in(Int)
  inspect(snapshot: Snapshot) within 1m -> done
}

pub data Nobody {}

pub Nobody is Inspector {
  fn wishes(self) -> Inspector.wishes { :nothing }

  fn inspect(self, _snapshot: Snapshot) -> Inspector.inspect { :done }
}
