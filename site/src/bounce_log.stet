// A ball's last few bounces. Each is given as a point of the bounce map, from (0, 0) to (1, 1).
import shading { Vec2, vec2 }

// The sharpest corner that a table can have turns a ball around in about ten bounces.
pub const bounces_kept = 16

// `total` counts every bounce that has been added, and wraps around as `recent` does.
pub type BounceLog { recent: [Vec2; bounces_kept], pub readonly total: u32 = 0 }

pub fn BounceLog.new() -> BounceLog { BounceLog { recent: [Vec2.zero(); bounces_kept] } }

pub fn BounceLog.add(edit self, bounce: Vec2) {
  @total = @total +% 1
  @recent[Int(@total % bounces_kept)] = bounce
}

pub fn BounceLog.latest(self) -> Vec2? { @since(0, 0) }

// The bounce that's `age` before the latest, if it was added after the total stood at `earlier`.
pub fn BounceLog.since(self, earlier: u32, age: u32) -> Vec2? {
  if age >= min(@total -% earlier, bounces_kept) { return none }
  @recent[Int((@total -% age) % bounces_kept)]
}

test "bounces come back latest first, as far as they're new and are kept" (count: u8, earlier: u8) {
  var log = BounceLog()
  for k in 0..Int(earlier) + count { log.add(vec2(F32(k), 0)) }
  for age in 0..20 {
    bounce = log.since(earlier, u32(age))
    if age < min(Int(count), 16) {
      expect bounce == vec2(F32(Int(earlier) + count - 1 - age), 0)
    } else {
      expect bounce is none
    }
  }
}
