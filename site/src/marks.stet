// Where a ball's last few bounces go on the bounce map, from (0, 0) to (1, 1).
import shading { Vec2, vec2 }

// The sharpest corner that a table can have turns a ball around in about ten bounces.
pub const marks_kept = 16

// `total` counts every mark that has been added, and wraps around as `recent` does.
pub type Marks { recent: [Vec2; marks_kept], pub readonly total: u32 = 0 }

pub fn Marks.new() -> Marks { Marks { recent: [Vec2.zero(); marks_kept] } }

pub fn Marks.add(edit self, mark: Vec2) {
  @total = @total +% 1
  @recent[Int(@total % marks_kept)] = mark
}

pub fn Marks.latest(self) -> Vec2? { @since(0, 0) }

// The mark that's `age` before the latest, if it was added after the total stood at `earlier`.
pub fn Marks.since(self, earlier: u32, age: u32) -> Vec2? {
  if age >= min(@total -% earlier, marks_kept) { return none }
  @recent[Int((@total -% age) % marks_kept)]
}

test "marks come back latest first, as far as they're new and are kept" (count: u8, earlier: u8) {
  var marks = Marks()
  for k in 0..Int(earlier) + count { marks.add(vec2(F32(k), 0)) }
  for age in 0..20 {
    mark = marks.since(earlier, u32(age))
    if age < min(Int(count), 16) {
      expect mark == vec2(F32(Int(earlier) + count - 1 - age), 0)
    } else {
      expect mark is none
    }
  }
}
