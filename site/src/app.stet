// A map for planning which panels move where after a hailstorm, and the crew's sheet for doing it.
import widgets/tabs
import widgets/toasts
import ./state/desk
import ./state/keys
import ./state/rehearsal
import ./state/saved
import ./state/screen
import ./state/selection
import ./views/figures { Figures }
import ./views/ghost { Ghost }
import ./views/guide { Guide }
import ./views/inspector { Inspector }
import ./views/move_sheet { MoveSheet }
import ./views/record { Record, SurveyRecord }
import ./views/survey { Survey }
import ./views/toolbar { Toolbar }

claim never uses Window.print except [rehearsal.print]

view Page() {
  <div class="page" on.keydown={keys.press(event)}>
    <header>
      <h1>"Solar Panel Reshuffle Map"</h1>
      <tabs.Tabs
        id="views"
        aria-label="Views"
        items={screen.Tab.all}
        selected={screen.tab}
        on.select={screen.show(value)}
      >
        view label(tab) {
          match tab {
            :plan => "Plan"
            :sheet => "Move sheet ({desk.moves.size})"
            :survey => "Survey"
          }
        }
      </tabs.Tabs>
      <Toolbar/>
    </header>
    <main>
      if saved.is_unreadable {
        <p class="alert warning" role="alert">
          "The saved plan couldn't be read, so this is a fresh one."
        </p>
      }
      <tabs.Panel id="views" class="spread showing-{screen.tab.name}">
        if screen.tab is :survey {
          <SurveyRecord plan={desk.as_found}/>
        } else {
          <Record plan={rehearsal.shown}/>
        }
        <aside class="margin">
          match screen.tab {
            :plan => <Planning/>
            :sheet => <MoveSheet/>
            :survey => <Survey plan={desk.as_found}/>
          }
        </aside>
      </tabs.Panel>
    </main>
    <Ghost/>
    <toasts.ToastList/>
  </div>
}

view Planning() {
  <Figures plan={desk.current} stages={desk.stages}/>
  if selection.slot is some(slot) { <Inspector plan={desk.current} slot={slot}/> }
  <Guide plan={desk.current} is_brief={selection.slot is not none}/>
}
