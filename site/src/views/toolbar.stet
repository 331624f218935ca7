// The buttons that act on the whole plan.
import icons { Icon }
import ../state/desk

pub view Toolbar() {
  <div class="row end toolbar">
    <button class="ghost" disabled={not desk.can_undo} on.click={desk.undo_edit()}>
      <Icon name={icons.undo_2}/>"Undo"
    </button>
    <button class="ghost" disabled={not desk.can_redo} on.click={desk.redo_edit()}>
      <Icon name={icons.redo_2}/>"Redo"
    </button>
  </div>
}
