// The shortcuts that work anywhere on the page.
import widgets/shortcuts { Command }
import ./desk
import ./hand
import ./selection

pub type Action = undo | redo | cancel

const commands: List<Command<Action>> = [
  Command { id: :undo, label: "Undo", keys: "mod+z" },
  Command { id: :redo, label: "Redo", keys: "mod+shift+z" },
  Command { id: :redo, label: "Redo", keys: "mod+y" },
  Command { id: :cancel, label: "Cancel", keys: "escape" },
]

var listener = shortcuts.Listener()

// The listener would leave Ctrl+Z to the browser in a field. But the browser has one history for
// all the fields, and would put old text in any of them.
pub fn action_of(event: KeyEvent) -> Action? {
  @listener.press(KeyEvent { ..event, in_text_field: false }, commands)
}

pub fn press(event: KeyEvent) {
  match action_of(event) else return {
    :undo => desk.undo_edit()
    :redo => desk.redo_edit()
    :cancel => if hand.held is none { selection.clear() } else { hand.let_go() }
  }
}
