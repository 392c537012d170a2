// The changes that a person can make to a setup. Each is tried on a copy, and only kept if the
// table is still playable.
import shading { Vec2, direction, vec2 }
import ./disc { Disc }
import ./framing
import ./setup { Setup }

const aim_reach: F32 = 0.3
const aim_margin: F32 = 0.03
const snap_distance: F32 = 0.06
const erase_reach: F32 = 0.02
const least_radius: F32 = 0.04
const most_radius: F32 = 0.8

pub table Kind | first_radius: F32 {
  post         | 0.16
  pocket       | 0.1
}

// Something that can be dragged. A disc has one at its center, and one on its edge for its size.
pub type Handle =
  | striker
  | aim
  | cushion(index: Size)
  | corner(index: Size)
  | center(kind: Kind, index: Size)
  | edge(kind: Kind, index: Size)

pub fn discs(setup: Setup, kind: Kind) -> edit List<Disc> {
  if kind == :post { setup.posts } else { setup.pockets }
}

// Later handles lie on top of earlier ones.
pub fn handles(setup: Setup) -> List<Handle> {
  var found = List<Handle>()
  for kind in Kind.all {
    for index in 0..discs(setup, kind).size {
      found.extend([:center(kind, index), :edge(kind, index)])
    }
  }

  for index, side in setup.outline.sides {
    found.push(:cushion(index))
    if side.joint is :corner(_) { found.push(:corner(index)) }
  }

  found + [Handle.aim, Handle.striker]
}

pub fn position(setup: Setup, handle: Handle) -> Vec2 {
  match handle {
    :striker => setup.striker
    :aim => {
      // Near the edge of the picture it comes closer, so that it can still be reached.
      reach = direction(setup.aim) * aim_reach
      beyond = (setup.striker + reach).abs() - (framing.shown / 2 - aim_margin)
      excess = beyond.max(Vec2.zero()) / reach.abs().max(vec2(0.001, 0.001))
      setup.striker + reach * (1 - excess.max_abs_component())
    }
    :cushion(index) => setup.outline.cushion(index).point(0.5)
    :corner(index) => setup.outline.cushion(index).end
    :center(kind, index) => discs(setup, kind)[index].center
    :edge(kind, index) => {
      // It's on the side toward the middle, so that it can be reached when the disc is in the rail.
      disc = discs(setup, kind)[index]
      disc.center + vec2(if disc.center.x > 0 { -disc.radius } else { disc.radius }, 0)
    }
  }
}

// Moves a handle to a point, or else part of the way there, if that's as far as it can go.
pub fn drag(edit setup: Setup, handle: Handle, to: Vec2) {
  claim setup.is_playable() or identical(setup, old setup)

  from = position(setup, handle)
  for halvings in 0..5 {
    goal = to + (from - to) * (1 - F32(0.5).powi(halvings))
    if adopt(edit setup, moved(setup, handle, goal)) { return }
  }
}

fn moved(take setup: Setup, handle: Handle, to: Vec2) -> Setup {
  match handle {
    :striker => setup.striker = to
    :aim => setup.aim = (to.y - setup.striker.y).atan2(to.x - setup.striker.x)
    :cushion(index) => setup.outline.bend(index, to)
    :corner(index) => setup.outline.move_corner(index, to)
    :center(kind, index) => discs(edit setup, kind)[index].center = to
    :edge(kind, index) => {
      edit disc = discs(edit setup, kind)[index]
      disc.radius = (to - disc.center).length().clamp(least_radius, most_radius)
    }
  }

  setup
}

// Returns the new disc's handle, or none if it can't go there.
pub fn add(edit setup: Setup, kind: Kind, point: Vec2) -> Handle? {
  claim if result is none { identical(setup, old setup) } else { setup.is_playable() }

  var proposed = setup
  index = discs(proposed, kind).size
  center = snapped(setup, :center(kind, index), point)
  discs(edit proposed, kind).push(Disc { center, radius: kind.first_radius })
  if adopt(edit setup, proposed) { Handle.center(kind, index) } else { none }
}

// Adds a disc as near the middle as there's room for it, with its center clear of the others.
pub fn add_anywhere(edit setup: Setup, kind: Kind) -> Handle? {
  claim if result is none { identical(setup, old setup) } else { setup.is_playable() }

  spots = List.filled_by(15 * 11, k => vec2(F32(k % 15 - 7), F32(k / 15 - 5)) * 0.2)
  others = setup.posts + setup.pockets
  for spot in spots.sorted_by(point => point.length().ordered_bits()) {
    if others.any(disc => disc.distance_to(spot) < 0) { continue }
    if add(edit setup, kind, spot) is some(handle) { return handle }
  }

  none
}

// Returns the striker's handle, or none if it can't go there.
pub fn place_striker(edit setup: Setup, point: Vec2) -> Handle? {
  claim if result is none { identical(setup, old setup) } else { setup.is_playable() }

  proposed = moved(setup, :striker, snapped(setup, :striker, point))
  if adopt(edit setup, proposed) { Handle.striker } else { none }
}

// Removes the topmost post that's within `erase_reach` of a point, even if the point is in a
// pocket. Only if there's none does it remove the topmost pocket that's as near.
pub fn erase(edit setup: Setup, point: Vec2) {
  claim if old setup.is_playable() { setup.is_playable() }

  for kind in Kind.all {
    topmost = discs(setup, kind).find_last_where(disc => disc.distance_to(point) <= erase_reach)
    if topmost is some(index) {
      remove(edit setup, :center(kind, index))
      return
    }
  }
}

// Only a post or a pocket can be removed.
pub fn remove(edit setup: Setup, handle: Handle) {
  claim if old setup.is_playable() { setup.is_playable() }

  if handle is :center(kind, index) | :edge(kind, index) {
    _ = discs(edit setup, kind).remove(index)
  }
}

// Nobody could hit a focus exactly by hand, so what's put near one is put right on it.
pub fn snapped(setup: Setup, handle: Handle, point: Vec2) -> Vec2 {
  if handle is not :striker | :center(_, _) { return point }
  setup.outline.foci().first_where(focus => (focus - point).length() < snap_distance) else point
}

// Where a small step takes a handle. It snaps to a focus that it's nearing, and can still leave
// one.
pub fn stepped(setup: Setup, handle: Handle, step: Vec2) -> Vec2 {
  from = position(setup, handle)
  to = snapped(setup, handle, from + step)
  if (to - from).dot(step) > 0 { to } else { from + step }
}

fn adopt(edit setup: Setup, take proposed: Setup) -> Bool {
  if not proposed.is_playable() { return false }
  setup = proposed
  true
}
