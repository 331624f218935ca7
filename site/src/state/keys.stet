// The shortcuts that work anywhere on the page.
import widgets/shortcuts { Command }
import ./desk
import ./hand
import ./selection

type Action = undo | redo | cancel

const commands: List<Command<Action>> = [
  Command { id: :undo, label: "Undo", keys: "mod+z" },
  Command { id: :redo, label: "Redo", keys: "mod+shift+z" },
  Command { id: :redo, label: "Redo", keys: "mod+y" },
  Command { id: :cancel, label: "Cancel", keys: "escape" },
]

var listener = shortcuts.Listener()

pub fn press(event: KeyEvent) {
  match @listener.press(event, commands) else return {
    :undo => desk.undo_edit()
    :redo => desk.redo_edit()
    :cancel => if hand.held is none { selection.clear() } else { hand.let_go() }
  }
}
