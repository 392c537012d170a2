// A table that knows which thing is which from one change to the next, though erasing a post or a
// pocket renumbers those after it. The keyboard's focus follows a handle's Identity.
import ./disc { Disc }
import ./editing { Handle }
import ./scenes { Scene }
import ./setup { Playable }

// Each disc in a list has a serial number, which it keeps, and which is never used again.
type Serials { numbers: List<Size>, next: Size }
  claim every number in @numbers { number < @next }
  claim every later in 0..@numbers.size {
    every earlier in 0..later { @numbers[earlier] < @numbers[later] }
  }

fn Serials.new(count: Size) -> Serials {
  Serials { numbers: List.filled_by(count, k => k), next: count }
}

// One change adds a disc at the end, or removes one, or leaves them all in their order.
fn Serials.follow(edit self, before: [Disc], after: [Disc]) {
  if after.size > before.size {
    @numbers.push(@next)
    @next += 1
  } else if after.size < before.size {
    var gap = 0
    while gap < after.size and after[gap] == before[gap] { gap += 1 }
    _ = @numbers.remove(gap)
  }
}

// `origin` is the one of the nine tables that it was made from, or none if it was loaded.
pub type Edition { pub readonly table: Playable, origin: Scene?, posts: Serials, pockets: Serials }

pub fn Edition.new(take table: Playable, origin: Scene?) -> Edition {
  (posts, pockets) = (Serials(table.setup.posts.size), Serials(table.setup.pockets.size))
  Edition { table, origin, posts, pockets }
}

pub fn Edition.changed_to(take self, take table: Playable) -> Edition {
  @posts.follow(@table.setup.posts, table.setup.posts)
  @pockets.follow(@table.setup.pockets, table.setup.pockets)
  @table = table
  self
}

// Here a disc's handle has its serial number in place of its index.
pub data Identity { origin: Scene?, handle: Handle }

// All tables share the aim and the striking point, and nothing else.
pub fn Edition.identity(self, handle: Handle) -> Identity {
  match handle {
    :aim | :striker => Identity { origin: none, handle }
    :cushion(_) | :corner(_) => Identity { origin: @origin, handle }
    :center(kind, index) => Identity {
      origin: @origin,
      handle: :center(kind, @serial(kind, index)),
    }
    :edge(kind, index) => Identity { origin: @origin, handle: :edge(kind, @serial(kind, index)) }
  }
}

fn Edition.serial(self, kind: editing.Kind, index: Size) -> Size {
  (if kind == :post { @posts } else { @pockets }).numbers[index]
}
