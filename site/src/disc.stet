// A round thing on the table: a post that balls bounce off, or a pocket that they fall into.
import json { Json }
import shading { Vec2, sqrt }

pub data Disc { center: Vec2, radius: F32 }
pub Disc is Json

// How far a point is outside the edge. It's negative inside.
pub fn Disc.distance_to(self, point: Vec2) -> F32 { (point - @center).length() - @radius }

// How far along a line it enters the disc, which is negative if that's behind `from`.
pub fn Disc.entry(self, from: Vec2, heading: Vec2) -> F32? {
  (ahead, aside) = (heading.dot(@center - from), heading.cross(@center - from).abs())
  if aside >= @radius { return none }
  ahead - sqrt((@radius - aside) * (@radius + aside))
}

const unit = Disc { center: Vec2 { x: 2, y: 0 }, radius: 1 }

expect unit.entry(Vec2.zero(), Vec2 { x: 1, y: 0 }) == 1
expect unit.entry(Vec2.zero(), Vec2 { x: -1, y: 0 }) == -3
expect unit.entry(Vec2.zero(), Vec2 { x: 0, y: 1 }) is none
