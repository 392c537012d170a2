// How closely the balls on the table are gathered.
import vectors { Vec2, vec2 }
import ./tally { Place, on_table }

pub data Whereabouts { at: Vec2<F32>, place: Place }

// The meters from the average position of the balls on the table to the farthest of them. It's
// worked out in F64s, since a sum of 100,000 F32s can be out by a millimeter.
pub fn radius(balls: [Whereabouts]) -> F64? {
  claim (result is none) == balls.all(ball => ball.place != on_table)

  var sum = Vec2<F64>.zero(), count = 0
  for ball in balls {
    if ball.place != on_table { continue }
    sum += ball.at.to_f64()
    count += 1
  }

  if count == 0 { return none }

  middle = sum / F64(count)
  var farthest = 0.0
  for ball in balls {
    if ball.place == on_table {
      farthest = max(farthest, (ball.at.to_f64() - middle).length_squared())
    }
  }

  farthest.sqrt()
}

fn ball_at(x: F32, y: F32, place: Place = on_table) -> Whereabouts {
  Whereabouts { at: vec2(x, y), place }
}

expect radius([ball_at(0, 0), ball_at(0, 0), ball_at(9, 9, 1), ball_at(4.5, -6)]) == 5
expect radius([ball_at(1, 1)]) == 0
expect radius([ball_at(1, 1, 2)]) is none
