// Which part of the world the picture of the table shows.
import shading { Camera2d, Vec2, vec2 }

// This much always shows, around the origin. style.css gives the handles' layer the same shape.
pub const shown = vec2(3.5, 2.56)

// `pixel` is the size of one pixel, in meters.
pub data Framing { camera: Camera2d, pixel: F32 }

pub fn Framing.new(width: F64, height: F64) -> Framing {
  pixels = vec2(F32(max(width, 1)), F32(max(height, 1)))
  pixel = max(shown.x / pixels.x, shown.y / pixels.y)
  Framing { camera: Camera2d { top_left: pixels * pixel * -0.5, size: pixels * pixel }, pixel }
}

// The place in the world that's under a pixel.
pub fn Framing.point_at(self, x: F64, y: F64) -> Vec2 {
  @camera.top_left + vec2(F32(x), F32(y)) * @pixel
}

// Where a place is within `shown`, from (0, 0) to (1, 1).
pub fn fraction_of(point: Vec2) -> Vec2 { point / shown + 0.5 }

expect Framing(900, 256).point_at(450, 128).length() < 0.0001
expect Framing(900, 256).point_at(550, 0).x.is_near(1, 0.0001)
expect Framing(350, 900).point_at(0, 550).y.is_near(1, 0.0001)
