// What the toolbar's buttons and their shortcuts do.
import widgets/shortcuts
import ./advice
import ./dialogs
import ./pinning
import ./play

pub table Command | label: Str | keys: Str {
  undo            | "Undo"     | "z"
  redo            | "Redo"     | "y"
  restart         | "Restart"  | "r"
  hint            | "Hint"     | "h"
  pin             | "Pin"      | "p"
  save            | "Save"     | "s"
}

pub const listed = Command.all.map(id => shortcuts.Command { id, label: id.label, keys: id.keys })

// The keys that people try out of habit work too.
pub const all = listed + [
  shortcuts.Command { id: Command.undo, label: "Undo", keys: "mod+z" },
  shortcuts.Command { id: Command.redo, label: "Redo", keys: "mod+shift+z" },
]

pub fn is_available(command: Command) -> Bool {
  match command {
    :undo => play.history.can_undo()
    :redo => play.history.can_redo()
    :restart => not play.current.presses.is_empty()
    :hint => advice.solution is some([_, ..])
    :pin | :save => true
  }
}

pub fn run(command: Command) {
  if not is_available(command) { return }
  match command {
    :undo => play.step_back()
    :redo => play.step_forward()
    :restart => play.start_over()
    :hint => advice.ask_for_hint()
    :pin => pinning.switch()
    :save => dialogs.open(:save)
  }
}
