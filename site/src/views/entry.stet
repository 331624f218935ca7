// A field for one correction, which is made when she presses Enter or leaves the field.
import browser
import ../rules/corrections { Correction }
import ../rules/plan { Plan }
import ../state/desk
import ../state/keys

// `read_typed` gives none for text that breaks the rule. The field then goes back to what it
// showed.
pub view Entry(
  id: HtmlName,
  label: Str,
  subject: Str,
  shown: Text,
  rule: Str,
  read_typed: fn(Str) -> Correction?,
  ...input,
) {
  // What she has typed that hasn't been taken yet. Nothing else can become a correction.
  var typing: Text? = none
  var refusal: Text? = none
  var last_tried: Plan? = none

  // Catching up with another tab changes the plan too, and the reason has to outlast that.
  task forget_refusal {
    restart on desk.current

    if @last_tried != desk.current { @refusal = none }
  }

  // The browser's own Undo, as in its Edit menu, isn't her typing.
  fn edit_text(text: Str, kind: Str) {
    @typing = if text == shown or kind is "historyUndo" | "historyRedo" { none } else { text }
  }

  fn press_key(event: KeyEvent) {
    if @typing is none { return }
    if event.key == "Enter" {
      enter()
    } else if keys.action_of(event) is some(:undo | :redo) {
      @typing = none
      event.stop_propagation()
    }
  }

  // She may have gone on to another panel by the time that she reads this, so it names its subject.
  fn enter() {
    typed = @typing.take() else return
    reason: Text? = if read_typed(typed) is some(correction) {
      desk.correct(correction)
    } else {
      rule
    }

    @last_tried = desk.current
    @refusal = reason.map(why => "{subject} wasn't changed. {why}")
    if reason is not none { show_refusal() }
  }

  // If she's leaving the field by a click, scrolling before its end would make it miss.
  action show_refusal() {
    restart if running

    while document.query_selector(":active") is not none { _ = await Window.next_frame() }
    Window.scroll_into_view("{id}-refusal")
  }

  <div class="entry">
    <label>
      {label}
      <input
        id={id}
        value={@typing else shown}
        autocomplete="off"
        aria-invalid={@refusal is not none}
        aria-describedby="{id}-refusal"
        on.input={edit_text(value, event.input_type)}
        on.keydown={press_key(event)}
        on.blur={enter()}
        on.focus={select_all()}
        ...
      />
    </label>
    if @refusal is some(reason) {
      <p id="{id}-refusal" class="danger" role="alert">{reason}</p>
    }
  </div>
}

// What she types then takes the place of what's there.
fn select_all() {
  field = document.active_element?.as<HTMLInputElement>() else return
  field.select()
}
