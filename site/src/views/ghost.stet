// The panel that's being dragged, which follows the pointer and says what dropping it would do.
import ../state/desk
import ../state/hand
import ./symbol { Swatch }

pub view Ghost() {
  if hand.is_dragging {
    <div
      class="dragged"
      aria-hidden="true"
      style.--x="{hand.pointer.x}px"
      style.--y="{hand.pointer.y}px"
    >
      <Swatch class="lifted" look={symbol.look_of(desk.current, hand.held)}/>
      if not hand.preview.is_empty() {
        <div class="preview">
          for sentence in hand.preview { <p>{sentence}</p> }
        </div>
      }
    </div>
  }
}
