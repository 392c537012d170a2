// The picture of the table, with what lies over it: its foci, its pockets' counts and its handles.
import browser
import ./editing { Handle }
import ./framing
import ./keyboard
import ./outline
import ./play
import ./pocket_counts { PocketCounts }
import ./pointer
import ./session
import ./tools

pub view Stage() {
  <div
    class="stage"
    class.erasing={tools.is_erasing}
    on.pointerdown={pointer.press(event)}
    on.pointermove={pointer.follow(event)}
    on.pointerup={pointer.release(event)}
    on.pointercancel={pointer.release(event)}
  >
    <canvas
      id="table"
      role="img"
      aria-label="A billiard table, with a hundred thousand balls and their trails"
      on.mount={play.use_table_canvas(element)}
    ></canvas>
    if play.has_gpu == false {
      <p class="no-gpu" role="alert">
        "This page needs WebGPU, and this browser doesn't offer it."
      </p>
    } else {
      <div class="handles"><Foci/><PocketCounts/><Handles/></div>
    }
  </div>
}

view Foci() {
  for k, focus in session.setup.outline.foci() key k {
    at = framing.fraction_of(focus) * 100
    <span class="focus" role="img" aria-label="Focus" style.left="{at.x}%" style.top="{at.y}%">
      "+"
    </span>
  }
}

view Handles() {
  for k, handle in editing.handles(session.setup) key session.in_play.identity(handle) {
    at = framing.fraction_of(editing.position(session.setup, handle)) * 100
    <button
      id={keyboard.button_id(k)}
      class="plain handle {class_of(handle)}"
      aria-label={name_of(handle)}
      style.left="{at.x}%"
      style.top="{at.y}%"
      style.min-width="{diameter_of(handle) / framing.shown.x * 100}%"
      style.rotate="{if handle == :aim { session.setup.aim } else { 0 }}rad"
      on.pointerdown={pointer.note_press_on(handle)}
      on.keydown={keyboard.press(handle, event)}
    >
      if handle is :cushion(index) { {outline.letter(index)} }
    </button>
  }
}

// A post or a pocket can be picked up anywhere.
fn diameter_of(handle: Handle) -> F32 {
  :center(kind, index) = handle else return 0
  (editing.discs(session.setup, kind).get(index)?.radius else 0) * 2
}

table class_of(handle: Handle) -> Literal {
  :striker      => "striker"
  :aim          => "aim"
  :cushion(_)   => "cushion"
  :corner(_)    => "corner"
  :center(_, _) => "center"
  :edge(_, _)   => "edge"
}

fn name_of(handle: Handle) -> Text {
  match handle {
    :striker => "Striking point"
    :aim => "Aim"
    :cushion(index) => "Cushion {outline.letter(index)}"
    :corner(index) => "Corner after {outline.letter(index)}"
    :center(kind, index) => "Center of {kind.name} {index + 1}"
    :edge(kind, index) => "Edge of {kind.name} {index + 1}"
  }
}
