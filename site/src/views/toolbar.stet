// The buttons that act on the whole plan.
import icons { Icon }
import ../state/desk
import ../state/history
import ../state/restore

pub view Toolbar() {
  <div class="row end toolbar">
    <button class="ghost" disabled={not history.can_undo} on.click={desk.undo_edit()}>
      <Icon name={icons.undo_2}/><span>"Undo"</span>
    </button>
    <button class="ghost" disabled={not history.can_redo} on.click={desk.redo_edit()}>
      <Icon name={icons.redo_2}/><span>"Redo"</span>
    </button>
    <button class="ghost" disabled={not restore.has_another_plan} on.click={desk.restore_plan()}>
      <Icon name={icons.archive_restore}/><span>"Restore"</span>
    </button>
    <button
      class="ghost"
      disabled={desk.current == desk.current.untouched()}
      on.click={desk.start_over()}
    >
      <Icon name={icons.eraser}/><span>"Start over"</span>
    </button>
    <button class="ghost" on.click={desk.next_storm()}>
      <Icon name={icons.cloud_hail}/><span>"New storm"</span>
    </button>
    <button class="primary" on.click={desk.suggest()}>"Suggest a plan"</button>
  </div>
}
