// What the keyboard does on the table, and which handle it's given to afterward.
import browser
import ./editing { Handle, Kind }
import ./keys
import ./play
import ./session

// How far an arrow key moves a handle, in meters. With Shift it goes a tenth as far.
const nudge: F32 = 0.02

pub fn press(handle: Handle, event: KeyEvent) {
  var setup = session.setup
  if keys.arrow(event.key) is some(way) {
    to = editing.stepped(setup, handle, way * (if event.shift { nudge / 10 } else { nudge }))
    editing.drag(edit setup, handle, to)
  } else if event.key is "Delete" | "Backspace" {
    // The keyboard goes on to the handle that takes this one's place in the order.
    focus_on(handle)
    editing.remove(edit setup, handle)
  } else {
    return
  }

  event.prevent_default()
  session.change(setup)
}

// For the keyboard, which has no place to press. The arrow keys then move what was added.
pub fn add(kind: Kind) {
  var setup = session.setup
  handle = editing.add_anywhere(edit setup, kind) else return
  session.change(setup)
  if play.has_gpu != false { focus_on(handle) }
}

// The id of the button for the handle that's at this place in `editing.handles`.
pub fn button_id(index: Size) -> HtmlName { "handle-{index}" }

fn focus_on(handle: Handle) {
  index = editing.handles(session.setup).find(handle) else panic("it has no handle")
  Window.focus(button_id(index))
}
