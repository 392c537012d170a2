// The part of the bounce map that has been brushed.
import gpu
import graphics as g
import shading { Rgb, Vec2, rgb, smoothstep, vec2 }
import ./polygon

// The bounce map is 1 high and this much wide, here and in style.css.
pub const map_size = vec2(4.0 / 3.0, 1)
pub const brush_radius: F32 = 0.04

const columns = 160
const rows = 120
const paint = rgb(1, 0.75, 0.4)

// `stroke` is the line that the brush took, and `distances` has how far each place is outside it.
// Like a ball's bounces, the stroke's points run from (0, 0) to (1, 1).
pub type Patch { pub readonly stroke: List<Vec2>, distances: g.Grid<F32> }

pub fn Patch.new(stroke: [Vec2]) -> Patch {
  line = gpu.Buffer.of(stroke.map(point => point * map_size))
  var distances = g.Grid.filled(columns, rows, F32(1))
  distances.update((x, y, edit distance) => {
    here = (vec2(F32(x), F32(y)) + 0.5) / vec2(columns, rows) * map_size
    var previous = line.items().first() else return
    for next in line.items() {
      distance =
        min(distance, polygon.offset_from_segment(previous, next, here).length() - brush_radius)
      previous = next
    }
  })

  Patch { stroke, distances }
}

pub fn Patch.is_empty(self) -> Bool { @stroke.is_empty() }

fn Patch.distance_at(self, point: Vec2) -> F32 {
  @distances.sample(point, (a, b, t) => a + (b - a) * t)
}

pub fn Patch.covers(self, point: Vec2) -> Bool { @distance_at(point) <= 0 }

// A faint wash with a bright edge. `pixel` is a pixel's share of the map's height.
pub fn Patch.color_at(self, point: Vec2, pixel: F32) -> Rgb {
  distance = @distance_at(point)
  paint * (
    smoothstep(pixel, -pixel, distance) * 0.03 + smoothstep(pixel * 1.3, 0, distance.abs()) * 0.7
  )
}

test "a patch covers a round-ended band along the stroke" {
  patch = Patch([vec2(0.25, 0.5), vec2(0.75, 0.5)])
  expect patch.covers(vec2(0.5, 0.535)) and not patch.covers(vec2(0.5, 0.545))
  expect patch.covers(vec2(0.775, 0.5)) and not patch.covers(vec2(0.785, 0.5))
  expect not Patch([]).covers(vec2(0.5, 0.5))
}
