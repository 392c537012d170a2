// The shape of a table: a ring of cushions that can be bent.
import json { Json }
import math { tau }
import shading { Vec2, direction, vec2 }
import ./cushion { Cushion }

const point_count = 192

// How a cushion meets the next. A smooth joint lies on the line between their controls, at this
// fraction of the way, so the two run together without a kink however they're bent.
pub type Joint = corner(at: Vec2) | smooth(fraction: F32)

// A cushion without its start, which is the joint of the side before.
pub data Side { control: Vec2, weight: F32, joint: Joint }

pub data Outline { sides: List<Side> }

pub Joint is Json
pub Side is Json
pub Outline is Json

// An exact ellipse, in eight sides.
pub fn ellipse(half_width: F32, half_height: F32) -> Outline {
  weight = F32(tau / 16).cos()
  sides = List.filled_by(8, k => {
    control = direction(F32(k + 4) * tau / 8) * vec2(half_width, half_height) / weight
    Side { control, weight, joint: :smooth(0.5) }
  })

  Outline { sides }
}

// The corners go clockwise.
pub fn polygon(corners: [Vec2]) -> Outline {
  sides = List.filled_by(corners.size, k => {
    next = corners[(k + 1) % corners.size]
    Side { control: corners[k].mix(next, 0.5), weight: 1, joint: :corner(next) }
  })

  Outline { sides }
}

fn Outline.side(self, index: Int) -> Side { @sides[index.floor_mod(@sides.size)] }

fn Outline.joint_after(self, index: Int) -> Vec2 {
  match @side(index).joint {
    :corner(at) => at
    :smooth(fraction) => @side(index).control.mix(@side(index + 1).control, fraction)
  }
}

pub fn Outline.cushion(self, index: Int) -> Cushion {
  Side { control, weight, .. } = @side(index)
  Cushion { start: @joint_after(index - 1), control, end: @joint_after(index), weight }
}

pub fn Outline.cushions(self) -> List<Cushion> { List.filled_by(@sides.size, k => @cushion(k)) }

// Points all the way around, close enough together to be joined by straight lines.
pub fn Outline.points(self) -> List<Vec2> {
  count = point_count / @sides.size
  @cushions().flat_map(cushion => List.filled_by(count, k => cushion.point(F32(k) / F32(count))))
}

// Brings the middle of a cushion to a point.
pub fn Outline.bend(edit self, index: Int, to: Vec2) {
  // The middle follows the control in proportion, so one trial move gives the proportion.
  middle = @cushion(index).point(0.5)
  @sides[index].control.x += 1
  proportion = @cushion(index).point(0.5).x - middle.x
  @sides[index].control += (to - middle) / proportion - vec2(1, 0)
}

pub fn Outline.move_corner(edit self, index: Int, to: Vec2) {
  // The two cushions that meet here go halfway along, so that straight ones stay straight.
  shift = (to - @joint_after(index)) / 2
  @sides[index].control += shift
  @sides[(index + 1) % @sides.size].control += shift
  @sides[index].joint = :corner(to)
}

// The two foci, if this is an ellipse that lies along the x axis. A circle's are both at its
// center.
pub fn Outline.foci(self) -> List<Vec2> {
  points = @points()
  reach = extent(points)
  if reach.y > reach.x + 0.0001 { return [] }
  if points.any(point => ((point / reach).length() - 1).abs() > 0.0001) { return [] }
  offset = if reach.x - reach.y < 0.0001 { 0 } else { (reach.x.powi(2) - reach.y.powi(2)).sqrt() }
  [vec2(-offset, 0), vec2(offset, 0)]
}

// The name of a cushion, on its handle and on the bounce map.
pub fn letter(index: Size) -> Text { "{Char(u8(65 + index))}" }

// How far the points reach from the origin along each axis.
fn extent(points: [Vec2]) -> Vec2 {
  var reach = Vec2.zero()
  for point in points { reach = reach.max(point.abs()) }
  reach
}
