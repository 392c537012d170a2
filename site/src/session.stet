// What the person has chosen. The play loop reads it at each frame.
import ./scenes { Scene }

pub var scene = Scene.oval
pub var setup = Scene.oval.setup()

// The play loop strikes a new shot whenever this changes.
pub var strikes = 0
pub var is_paused = false

// These two are the positions of sliders, and each doubles its quantity in two notches.
pub var pace_notch = 0
pub var trail_notch = 1

// The meters that every ball rolls in a second.
pub live pace = (F32(@pace_notch) / 2).exp2()

// The meters in which a trail fades to about a third.
pub live trail_length = (F32(@trail_notch) / 2).exp2()

pub fn strike() {
  @strikes += 1
  @is_paused = false
}

pub fn show(choice: Scene) {
  (@scene, @setup) = (choice, choice.setup())
  (@pace_notch, @trail_notch) = (choice.pace_notch, choice.trail_notch)
  strike()
}

pub fn toggle_pause() { @is_paused = not @is_paused }

pub fn set_pace(notch: Int) { @pace_notch = notch }

pub fn set_trail(notch: Int) { @trail_notch = notch }
