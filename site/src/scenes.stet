// The tables that a person can start from.
import math { pi }
import shading { Vec2, vec2 }
import ./disc { Disc }
import ./outline { Outline, Side, ellipse, polygon }
import ./setup { Setup }

// The notches are where the sliders for the pace and the trails are set. `stay` is how long the
// tour spends on a table.
pub table Scene | title: Str | pace_notch: Int | trail_notch: Int | stay: Duration {
  oval          | "Oval"     | 0               | 1                | 14s
  circle        | "Circle"   | 0               | 3                | 22s
  weave         | "Weave"    | 6               | 9                | 22s
  lens          | "Lens"     | 0               | 0                | 16s
  triangle      | "Triangle" | 0               | -1               | 18s
  pebble        | "Pebble"   | 3               | 5                | 30s
  stadium       | "Stadium"  | 2               | 3                | 24s
  post          | "Post"     | 0               | 0                | 18s
  pool          | "Pool"     | 1               | -1               | 24s
}

pub table caption(scene: Scene) -> Str {
  :oval     => "Struck from one focus of an ellipse, every ball meets the others at the second."
  :circle   => "Off center, the ring folds over, and the folds draw the curves that light makes in a cup."
  :weave    => "A narrow fan that passes between the foci weaves the outline of a hyperbola."
  :lens     => "Two parabolas share a focus. They turn a ring into straight lines, and back."
  :triangle => "Flat cushions never bend the ring. They only fold it up like a kaleidoscope."
  :pebble   => "Bend the oval a little, and the map breaks into calm islands in a chaotic sea."
  :stadium  => "These balls start within a tenth of a degree of each other, and soon they're everywhere."
  :post     => "One round post is enough to scatter a square table into chaos."
  :pool     => "Each ball finds a pocket in the end, or a path that misses them all."
}

pub fn Scene.setup(self) -> Setup {
  oval = ellipse(1.5, 1.08)
  match self {
    :oval => Setup { outline: oval, striker: oval.foci()[0] }
    :circle => Setup { outline: ellipse(1.12, 1.12), striker: vec2(-0.62, 0), aim: -1.2 }
    :weave => Setup { outline: oval, striker: vec2(-0.45, 0.2), aim: -1.95, spread: pi / 18 }
    :lens => Setup { outline: lens(), striker: Vec2.zero() }
    :triangle => Setup { outline: triangle(), striker: vec2(0, 0.36) }
    :pebble => Setup { outline: pebble(), striker: vec2(-0.2, 0.35) }
    :stadium => Setup { outline: stadium(), striker: vec2(-0.6, 0.1), aim: -0.5, spread: pi / 1800 }
    :post => Setup { outline: box(1.1, 1.1), posts: [disc(0, 0, 0.36)], striker: vec2(-0.73, 0.73) }
    :pool => pool()
  }
}

pub fn Scene.next(self) -> Scene { Scene.all[(Int(self) + 1) % Scene.all.size] }

fn disc(x: F32, y: F32, radius: F32) -> Disc { Disc { center: vec2(x, y), radius } }

fn box(x: F32, y: F32) -> Outline {
  polygon([vec2(-x, -y), vec2(x, -y), vec2(x, y), vec2(-x, y)])
}

fn triangle() -> Outline {
  polygon([vec2(0, -1.08), vec2(1.24708, 1.08), vec2(-1.24708, 1.08)])
}

fn lens() -> Outline {
  top = Side { control: vec2(0, -1.56), weight: 1, joint: :corner(vec2(1.56, 0)) }
  bottom = Side { control: vec2(0, 1.56), weight: 1, joint: :corner(vec2(-1.56, 0)) }
  Outline { sides: [top, bottom] }
}

fn pebble() -> Outline {
  var shape = ellipse(1.36, 1.06)
  shape.bend(1, vec2(-0.93, -0.7))
  shape.bend(4, vec2(1.44, 0.04))
  shape
}

// Two half circles, each in two quarters, with straight cushions between them.
fn stadium() -> Outline {
  (x, radius, quarter_circle) = (F32(1.56), F32(0.84), F32(0.5).sqrt())
  half = [
    Side { control: vec2(-x, -radius), weight: quarter_circle, joint: :smooth(radius / x) },
    Side { control: vec2(0, -radius), weight: 1, joint: :smooth(1 - radius / x) },
    Side { control: vec2(x, -radius), weight: quarter_circle, joint: :smooth(0.5) },
  ]

  Outline { sides: half + half.map(side => Side { ..side, control: -side.control }) }
}

fn pool() -> Setup {
  (x, y) = (F32(1.5), F32(0.84))
  pockets = [-y, y].flat_map(top => [-x, 0, x].map(left => disc(left, top, 0.1)))
  posts = [disc(0.62, 0, 0.13), disc(0.98, -0.26, 0.13), disc(0.98, 0.26, 0.13)]
  Setup { outline: box(x, y), posts, pockets, striker: vec2(-0.75, 0) }
}

expect Scene.all.all(scene => scene.setup().is_playable())
expect Scene.oval.next() == :circle and Scene.pool.next() == :oval
