import shading { vec2 }
import ./editing { Kind }

type Step = add(Kind) | remove(Kind, u8) | nudge(Kind, u8)

// The test gives each disc a radius of its own, by which it can be known wherever it goes.
test "a disc keeps its identity through every change, and no other ever has it" (
  steps: [Step; 12],
) {
  start = Scene.oval.setup()
  var edition = Edition(Playable(start), :oval), known = List<(F32, Identity)>()
  for count, step in steps {
    var setup = edition.table.setup
    match step {
      :add(kind) => editing.discs(edit setup, kind)
        .push(Disc { center: vec2(0.3, 0), radius: 0.1 + F32(count) / 100 })
      :remove(kind, pick) | :nudge(kind, pick) => {
        edit discs = editing.discs(edit setup, kind)
        if discs.is_empty() { continue }
        index = Int(pick) % discs.size
        if step is :remove(_, _) { _ = discs.remove(index) } else { discs[index].center.y += 0.02 }
      }
    }

    if not setup.is_playable() { continue }
    edition = edition.changed_to(Playable(setup))
    for kind in Kind.all {
      for index, disc in editing.discs(setup, kind) {
        identity = edition.identity(:center(kind, index))
        expect known.all(((radius, other)) => (radius == disc.radius) == (other == identity))
        known.push((disc.radius, identity))
      }
    }
  }
}
