// Adds light to a picture in simple shapes. Each function asks a closure for its shapes by number.
//
// They're drawn as one long list of corners, which is far quicker than an instance for each shape.
import gpu
import graphics as g
import shading { Rgb, Vec2, gray, smoothstep, vec2 }

pub data Dot { at: Vec2, color: Rgb }

// A line or a ribbon is this much as bright at its start as at its end.
pub data Line { start: Vec2, end: Vec2, color: Rgb, start_strength: F32 = 1 }

// What a corner hands on to its pixels. `offset` runs from -1 to 1 across the shape.
data Paint { color: Rgb, offset: Vec2 }

// With more light than this in each, a crowd on one pixel could overflow its 16 bits.
const brightest_speck = gray(4)

// Each speck is one pixel. If the GPU has worked out that `only_if` is 0, it skips them all.
pub fn draw_specks(
  edit pass: g.RenderPass,
  count: u32,
  speck: pure fn(Size) -> Dot?,
  only_if: gpu.Value<u32>? = none,
) {
  camera = pass.camera
  pass.draw(
    :points,
    count,
    1,
    :add,
    (k, _) => {
      Dot { at, color } = try speck(k)
      (camera.project(at), color.min(brightest_speck))
    },
    (_, color, _) => color.opaque(),
    only_first: only_if,
  )
}

// Each line is one pixel wide, with hard edges.
pub fn draw_lines(edit pass: g.RenderPass, count: u32, line: pure fn(Size) -> Line) {
  camera = pass.camera
  pass.draw(
    :lines,
    2 * Int(count),
    1,
    :add,
    (k, _) => {
      Line { start, end, color, start_strength } = line(k / 2)
      if start == end { return none }

      // A slanting line has fewer pixels for its length, so each of them gets more light.
      slant = (end - start).length() / (end - start).max_abs_component()
      (at, strength) = if k % 2 == 0 { (start, start_strength) } else { (end, F32(1)) }
      (camera.project(at), color * (slant * strength))
    },
    (_, color, _) => color.opaque(),
  )
}

pub fn draw_dots(edit pass: g.RenderPass, count: u32, radius: F32, dot: pure fn(Size) -> Dot?) {
  camera = pass.camera
  pass.draw(
    :triangles,
    6 * Int(count),
    1,
    :add,
    (k, _) => {
      Dot { at, color } = try dot(k / 6)
      offset = corner(k)
      (camera.project(at + offset * radius), Paint { color, offset })
    },
    (_, paint, _) => paint.color.with_alpha(smoothstep(1, 0.45, paint.offset.length())),
  )
}

// A ribbon fades to nothing at `radius` on either side. Its ends are square, so ribbons join
// evenly.
pub fn draw_ribbons(edit pass: g.RenderPass, count: u32, radius: F32, line: pure fn(Size) -> Line) {
  camera = pass.camera
  pass.draw(
    :triangles,
    6 * Int(count),
    1,
    :add,
    (k, _) => {
      Line { start, end, color, start_strength } = line(k / 6)
      offset = corner(k)
      aside = (end - start).normalize_or_zero().perpendicular() * (offset.y * radius)
      (at, strength) = if offset.x < 0 { (start, start_strength) } else { (end, F32(1)) }
      (camera.project(at + aside), Paint { color: color * strength, offset })
    },
    (_, paint, _) => paint.color.with_alpha(1 - paint.offset.y.abs()),
  )
}

// Every six numbers are the corners of two triangles that make a square.
table corner_of(number: u32) -> (F32, F32) {
  0      => (-1, -1)
  1 or 4 => (1, -1)
  2 or 3 => (-1, 1)
  else   => (1, 1)
}

fn corner(k: Size) -> Vec2 {
  (x, y) = corner_of(u32.wrap(k) % 6)
  vec2(x, y)
}
