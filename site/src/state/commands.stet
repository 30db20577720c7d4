// The page's keyboard shortcuts.
import widgets/shortcuts
import ./desk
import ./drag
import ./focus

pub type Command = undo | redo | let_go

pub const all = [
  shortcuts.Command { id: Command.undo, label: "Undo", keys: "mod+z" },
  shortcuts.Command { id: Command.redo, label: "Redo", keys: "mod+shift+z" },
  shortcuts.Command {
    id: Command.let_go,
    label: "Cancel a drag, or close the panel",
    keys: "escape",
  },
]

pub fn run(command: Command) {
  was_dragging = drag.is_dragging
  drag.cancel()
  match command {
    :undo => desk.undo_change()
    :redo => desk.redo_change()
    :let_go => if not was_dragging { focus.select(none) }
  }
}
