// How closely the balls on the table are gathered. The GPU works it out, since reading back every
// position would hold up a frame.
import gpu
import shading { Vec2, vec2 }
import ./tally { shot_size }

// A sum of 100,000 F32s can be out by a millimeter, so only this many are added up like that.
const batch_size = 100
const batch_count = shot_size / batch_size

data Total { sum: Vec2, count: u32 }

// In one batch of balls, how far the farthest is from the average of all. It's 0 if `is_empty`.
pub data Reach { meters: F32 = 0, is_empty: Bool = true }

// `position` is none for a ball that's in a pocket.
pub fn reaches(position: pure fn(Size) -> Vec2?) -> gpu.Buffer<Reach> {
  totals = gpu.Buffer.filled_by(batch_count, batch => {
    var total = Total { sum: Vec2.zero(), count: 0 }
    for k in 0..batch_size {
      total.sum += position(batch * batch_size + k) else continue
      total.count += 1
    }

    total
  })

  middle = gpu.Buffer.filled_by(1, _ => average(totals.items()))
  gpu.Buffer.filled_by(batch_count, batch => {
    var reach = Reach {}
    for k in 0..batch_size {
      at = position(batch * batch_size + k) else continue
      reach = Reach {
        meters: max(reach.meters, (at - middle.items()[0]).length()),
        is_empty: false,
      }
    }

    reach
  })
}

fn average(totals: [Total]) -> Vec2 {
  var x = 0.0, y = 0.0, count = 0.0
  for total in totals {
    x += F64(total.sum.x)
    y += F64(total.sum.y)
    count += F64(total.count)
  }

  if count == 0 { Vec2.zero() } else { vec2(F32(x / count), F32(y / count)) }
}

// The meters from the average position of the balls on the table to the farthest of them.
pub fn radius(batches: [Reach]) -> F32? {
  claim (result is none) == batches.all(reach => reach.is_empty)

  var farthest: F32? = none
  for reach in batches {
    if not reach.is_empty { farthest = max(farthest else 0, reach.meters) }
  }

  farthest
}

test "it's measured from the average of the balls on the table, in whichever batch they are" {
  found = reaches(k => match k {
    0 | 99 => vec2(0, 0)
    99_999 => vec2(4.5, -6)
    else => none
  })

  expect radius(found.items()) == 5
  expect radius(reaches(k => if k == 7 { vec2(1, 1) } else { none }).items()) == 0
  expect radius(reaches(_ => none).items()) is none
}

test "a whole shot on one point is gathered within 5 µm" (x: i16, y: i16) {
  point = vec2(F32(x), F32(y)) / 20_000
  expect radius(reaches(_ => point).items()) is some(meters) and meters < 0.000005
}
