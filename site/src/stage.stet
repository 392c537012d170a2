// The picture of the table, with the handles that lie over it and the tools that act on it.
import browser
import shading { Vec2 }
import ./editing { Handle, Kind }
import ./framing { Framing }
import ./keys
import ./labels
import ./outline
import ./play
import ./session
import ./tally { Place }

// How far an arrow key moves a handle, in meters. With Shift it goes a tenth as far.
const nudge: F32 = 0.02

table Tool | title: Str   | advice: Str {
  move     | "Move"       | "Drag a letter to bend its cushion, or press on the cloth to strike from there."
  post     | "Add post"   | "Press on the cloth to stand a post there, or type O. The dot on its edge sets its size."
  pocket   | "Cut pocket" | "Press on the cloth or a cushion to cut a pocket there, or type K."
  erase    | "Erase"      | "Press on a post or a pocket to take it away."
}

// `offset` leads from the pointer to the handle, so that a handle doesn't jump as it's picked up.
// `picked_up_at` is none for something that the press itself put there.
data Grip { handle: Handle, offset: Vec2, pointer: Int, picked_up_at: Vec2? = none }

var tool = Tool.move
var pressed_handle: Handle? = none
var grip: Grip? = none

pub live advice = @tool.advice

fn point_of(event: PointerEvent) -> Vec2 {
  Framing(event.width, event.height).point_at(event.x, event.y)
}

fn press(event: PointerEvent) {
  handle = @pressed_handle.take()
  if event.button != 0 or @grip is not none { return }

  point = point_of(event)
  if handle is some(held) {
    @grip = Grip {
      handle: held,
      offset: editing.position(session.setup, held) - point,
      pointer: event.id,
      picked_up_at: point,
    }

    session.begin_drag()
  } else if use_tool(point) is some(placed) {
    @grip = Grip { handle: placed, offset: Vec2.zero(), pointer: event.id }
  }
}

// Returns what the pointer now holds.
fn use_tool(point: Vec2) -> Handle? {
  var setup = session.setup
  handle = match @tool {
    :move => editing.place_striker(edit setup, point)
    :post => editing.add(edit setup, :post, point)
    :pocket => editing.add(edit setup, :pocket, point)
    :erase => {
      editing.erase(edit setup, point)
      if setup != session.setup { session.change(setup) }
      return none
    }
  }

  if handle is not none { session.drag(setup) }
  handle
}

fn follow(event: PointerEvent) {
  Grip { handle, offset, pointer, picked_up_at } = @grip else return

  // Any other change ends the drag, since the handle may now stand for something else.
  if pointer != event.id or not session.is_dragging { return }

  // Dragging a handle back to the same pixel would leave rounding behind, and count as a change.
  (point, pixel) = (point_of(event), Framing(event.width, event.height).pixel)
  if picked_up_at is some(start) and (point - start).length() < pixel / 2 {
    return session.put_back()
  }

  var setup = session.setup
  editing.drag(edit setup, handle, editing.snapped(session.setup, handle, point + offset))
  session.drag(setup)
}

fn release(event: PointerEvent) {
  if @grip?.pointer != event.id { return }
  @grip = none
  session.drop()
}

fn press_key(handle: Handle, event: KeyEvent) {
  var setup = session.setup
  if keys.arrow(event.key) is some(way) {
    to = editing.stepped(setup, handle, way * (if event.shift { nudge / 10 } else { nudge }))
    editing.drag(edit setup, handle, to)
  } else if event.key is "Delete" | "Backspace" {
    // The keyboard goes on to the handle that takes this one's place in the order.
    focus_on(handle)
    editing.remove(edit setup, handle)
  } else {
    return
  }

  event.prevent_default()
  session.change(setup)
}

// For the keyboard, which has no place to press. The arrow keys then move what was added.
pub fn add(kind: Kind) {
  var setup = session.setup
  handle = editing.add_anywhere(edit setup, kind) else return
  session.change(setup)
  if play.has_gpu != false { focus_on(handle) }
}

fn focus_on(handle: Handle) {
  index = editing.handles(session.setup).find(handle) else panic("it has no handle")
  Window.focus("handle-{index}")
}

pub view Stage() {
  <div
    class="stage"
    class.erasing={@tool == :erase}
    on.pointerdown={press(event)}
    on.pointermove={follow(event)}
    on.pointerup={release(event)}
    on.pointercancel={release(event)}
  >
    <canvas
      id="table"
      role="img"
      aria-label="A billiard table, with a hundred thousand balls and their trails"
      on.mount={play.use_table_canvas(element)}
    ></canvas>
    if play.has_gpu == false {
      <p class="no-gpu" role="alert">
        "This page needs WebGPU, and this browser doesn't offer it."
      </p>
    } else {
      <Handles/>
    }
  </div>
}

view Handles() {
  <div class="handles">
    for k, focus in session.setup.outline.foci() key k {
      at = framing.fraction_of(focus) * 100
      <span class="focus" role="img" aria-label="Focus" style.left="{at.x}%" style.top="{at.y}%">
        "+"
      </span>
    }
    for k, pocket in session.setup.pockets key k {
      if not play.are_pockets_counted { continue }
      place = labels.place_of_count(session.setup.pockets, k)
      at = framing.fraction_of(place) * 100
      <span
        class="held"
        class.inside={place == pocket.center}
        style.left="{at.x}%"
        style.top="{at.y}%"
      >
        {play.figures.tally.at(Place(k + 1)).with_commas()}
      </span>
    }
    for k, handle in editing.handles(session.setup) key session.in_play.identity(handle) {
      at = framing.fraction_of(editing.position(session.setup, handle)) * 100
      <button
        id="handle-{k}"
        class="plain handle {class_of(handle)}"
        aria-label={name_of(handle)}
        style.left="{at.x}%"
        style.top="{at.y}%"
        style.min-width="{diameter_of(handle) / framing.shown.x * 100}%"
        style.rotate="{if handle == :aim { session.setup.aim } else { 0 }}rad"
        on.pointerdown={@pressed_handle = handle}
        on.keydown={press_key(handle, event)}
      >
        if handle is :cushion(index) { {outline.letter(index)} }
      </button>
    }
  </div>
}

// A post or a pocket can be picked up anywhere.
fn diameter_of(handle: Handle) -> F32 {
  :center(kind, index) = handle else return 0
  (editing.discs(session.setup, kind).get(index)?.radius else 0) * 2
}

table class_of(handle: Handle) -> Literal {
  :striker      => "striker"
  :aim          => "aim"
  :cushion(_)   => "cushion"
  :corner(_)    => "corner"
  :center(_, _) => "center"
  :edge(_, _)   => "edge"
}

fn name_of(handle: Handle) -> Text {
  match handle {
    :striker => "Striking point"
    :aim => "Aim"
    :cushion(index) => "Cushion {outline.letter(index)}"
    :corner(index) => "Corner after {outline.letter(index)}"
    :center(kind, index) => "Center of {kind.name} {index + 1}"
    :edge(kind, index) => "Edge of {kind.name} {index + 1}"
  }
}

pub view Tools() {
  <div class="segmented" role="group" aria-label="Tool">
    for choice in Tool.all {
      <button aria-pressed={@tool == choice} on.click={@tool = choice}>{choice.title}</button>
    }
  </div>
}
