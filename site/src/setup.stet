// All that a person chooses: the table, what's on it, and where and how the shot is struck.
import json { Json }
import math { tau }
import shading { Vec2, direction, vec2 }
import ./course { Course }
import ./disc { Disc }
import ./outline { Outline }
import ./polygon
import ./tally { most_pockets }

// The table stays within this distance of the origin along each axis.
pub const room = vec2(1.62, 1.16)
pub const most_posts = 12

// The balls are struck from at least this far from any cushion, post or pocket.
const elbow_room: F32 = 0.015
const least_area: F32 = 0.3

// The balls leave `striker` evenly over the angle `spread`, with `aim` in the middle. Both angles
// are in radians.
pub data Setup {
  outline: Outline,
  posts: List<Disc> = [],
  pockets: List<Disc> = [],
  striker: Vec2,
  aim: F32 = -0.9,
  spread: F32 = tau,
}

pub Setup is Json

pub fn Setup.course(self) -> Course { Course(@outline.cushions(), @posts, @pockets) }

// The part of a setup that a shader needs to strike the balls. A GPU's sines and cosines are rough
// enough to send the white ball off a repeating path, so its direction, `toward`, comes from the
// CPU.
pub data Fan { from: Vec2, toward: Vec2, spread: F32 }

pub fn Setup.fan(self) -> Fan {
  Fan { from: @striker, toward: direction(@aim), spread: @spread }
}

// `tint` runs from 0 to 1 across the fan.
pub fn Fan.heading(self, tint: F32) -> Vec2 { @toward.rotate(direction((tint - 0.5) * @spread)) }

// Whether there's a proper table, with the striker out in the open on it.
pub fn Setup.is_playable(self) -> Bool {
  ring = @outline.points()
  ring.all(point => point.x.abs() <= room.x and point.y.abs() <= room.y)
    and polygon.area(ring) >= least_area
    and polygon.is_simple(ring)
    and polygon.signed_distance(ring, @striker) <= -elbow_room
    and @posts.size <= most_posts
    and @pockets.size <= most_pockets
    and (@posts + @pockets).all(
      disc => disc.distance_to(@striker) >= elbow_room
        and polygon.signed_distance(ring, disc.center) < disc.radius / 2
    )
}

// The page keeps the table in play, and each one that Undo or Redo can bring back, as one of these.
pub type Playable { pub readonly setup: Setup }
  claim @setup.is_playable()

pub fn Playable.new(take setup: Setup) -> Playable {
  proved require setup.is_playable()
  claim identical(result.setup, setup)

  Playable { setup }
}

// What the browser has saved may be damaged, in ways that no change on the page could bring about.
pub fn Playable.from_saved(take setup: Setup) -> Playable? {
  is_sound = 2 <= setup.outline.sides.size <= 26
    and setup.outline.sides.all(side => 0 < side.weight <= 1)
    and (setup.posts + setup.pockets).all(disc => 0 < disc.radius < room.x)
    and setup.aim.is_finite()
    and 0 < setup.spread <= tau
  if is_sound and setup.is_playable() { Playable(setup) } else { none }
}
