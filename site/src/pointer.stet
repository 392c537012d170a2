// What the mouse or a finger does on the table: it picks up a handle, or else uses the tool.
import browser
import shading { Vec2 }
import ./editing { Handle }
import ./framing { Framing }
import ./session
import ./tools

// `offset` leads from the pointer to the handle, so that a handle doesn't jump as it's picked up.
// `picked_up_at` is none for something that the press itself put there.
data Grip { handle: Handle, offset: Vec2, pointer: Int, picked_up_at: Vec2? = none }

var grip: Grip? = none

// A press on a handle is heard by its button first, and then by the stage. Only the button knows
// which handle it is, and only the stage's event says where on the table the press is. So the
// button leaves its handle here, and `press` takes it.
var pressed_handle: Handle? = none

pub fn note_press_on(handle: Handle) { @pressed_handle = handle }

fn point_of(event: PointerEvent) -> Vec2 {
  Framing(event.width, event.height).point_at(event.x, event.y)
}

pub fn press(event: PointerEvent) {
  handle = @pressed_handle.take()
  if event.button != 0 or @grip is not none { return }

  point = point_of(event)
  if handle is some(picked) {
    @grip = Grip {
      handle: picked,
      offset: editing.position(session.setup, picked) - point,
      pointer: event.id,
      picked_up_at: point,
    }

    session.begin_drag()
  } else if tools.use_at(point) is some(placed) {
    @grip = Grip { handle: placed, offset: Vec2.zero(), pointer: event.id }
  }
}

pub fn follow(event: PointerEvent) {
  Grip { handle, offset, pointer, picked_up_at } = @grip else return

  // Any other change ends the drag, since the handle may now stand for something else.
  if pointer != event.id or not session.is_dragging { return }

  // Dragging a handle back to the same pixel would leave rounding behind, and count as a change.
  (point, pixel) = (point_of(event), Framing(event.width, event.height).pixel)
  if picked_up_at is some(start) and (point - start).length() < pixel / 2 {
    return session.put_back()
  }

  var setup = session.setup
  editing.drag(edit setup, handle, editing.snapped(session.setup, handle, point + offset))
  session.drag(setup)
}

pub fn release(event: PointerEvent) {
  if @grip?.pointer != event.id { return }
  @grip = none
  session.drop()
}
