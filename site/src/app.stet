// A map for planning which panels move where after a hailstorm, and the crew's sheet for doing it.
import widgets/toasts
import ./state/desk
import ./state/keys
import ./state/selection
import ./views/figures { Figures }
import ./views/ghost { Ghost }
import ./views/guide { Guide }
import ./views/inspector { Inspector }
import ./views/record { Record }
import ./views/toolbar { Toolbar }

view Page() {
  <div class="page" on.keydown={keys.press(event)}>
    <header>
      <h1>"Solar Panel Reshuffle Map"</h1>
      <Toolbar/>
    </header>
    if desk.is_unreadable {
      <p class="alert warning" role="alert">
        "The saved plan couldn't be read, so this is a fresh one."
      </p>
    }
    <main>
      <Record plan={desk.current}/>
      <aside class="margin">
        <Figures plan={desk.current} stages={desk.stages}/>
        if selection.slot is some(slot) {
          <Inspector plan={desk.current} slot={slot}/>
        } else {
          <Guide plan={desk.current}/>
        }
      </aside>
    </main>
    <Ghost/>
    <toasts.ToastList/>
  </div>
}
