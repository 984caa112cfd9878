// The keyboard's shortcuts.
import widgets/shortcuts { Command }
import ./drag
import ./planner
import ./selection

pub type Shortcut = undo | redo | earlier | later | let_go

pub const all: List<Command<Shortcut>> = [
  Command { id: :earlier, label: "A day earlier", keys: "left" },
  Command { id: :later, label: "A day later", keys: "right" },
  Command { id: :let_go, label: "Cancel a drag, or close the egg", keys: "escape" },
  Command { id: :undo, label: "Undo", keys: "mod+z" },
  Command { id: :redo, label: "Redo", keys: "mod+shift+z" },
]

// With no egg selected, the arrows are left to scroll the calendar.
pub live available =
  all.filter(command => selection.egg is not none or command.id is not (:earlier | :later))

pub fn run(shortcut: Shortcut) {
  match shortcut {
    :undo => planner.undo_change()
    :redo => planner.redo_change()
    :earlier => selection.step(-1)
    :later => selection.step(1)
    :let_go => if drag.current is none { selection.clear() } else { drag.cancel() }
  }
}
