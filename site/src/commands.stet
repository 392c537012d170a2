// What the toolbar's buttons and the keyboard's shortcuts do.
import widgets/shortcuts
import ./brush
import ./keyboard
import ./session

pub table Command | label: Str        | keys: Str {
  strike          | "Strike"          | "s"
  pause           | "Pause or play"   | "p"
  turn_back       | "Turn back"       | "t"
  step_back       | "Step back 1 cm"  | "b"
  step_on         | "Step on 1 cm"    | "n"
  nudge_back      | "Step back 1 mm"  | "shift+b"
  nudge_on        | "Step on 1 mm"    | "shift+n"
  find_repeat     | "Find a repeat"   | "r"
  add_post        | "Add a post"      | "o"
  cut_pocket      | "Cut a pocket"    | "k"
  clear_brush     | "Clear the brush" | "c"
  undo            | "Undo"            | "mod+z"
  redo            | "Redo"            | "mod+shift+z"
  help            | "Help"            | "?"
}

pub const all: List<shortcuts.Command<Command>> = Command.all.map(command => shortcuts.Command {
  id: command,
  label: command.label,
  keys: shortcuts.Keys(command.keys),
})

pub var shows_help = false
var listener = shortcuts.Listener()

pub fn run(command: Command) {
  match command {
    :strike => session.strike()
    :pause => session.toggle_pause()
    :turn_back => session.turn_back()
    :step_back => session.step(-10)
    :step_on => session.step(10)
    :nudge_back => session.step(-1)
    :nudge_on => session.step(1)
    :find_repeat => session.find_repeat()
    :add_post => keyboard.add(:post)
    :cut_pocket => keyboard.add(:pocket)
    :clear_brush => brush.clear()
    :undo => session.undo()
    :redo => session.redo()
    :help => @shows_help = not @shows_help
  }
}

pub fn press(key: KeyEvent) {
  if @listener.press(key, all) is some(command) { run(command) }
}
