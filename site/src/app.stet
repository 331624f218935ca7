// A map for planning which panels move where after a hailstorm, and the crew's sheet for doing it.
import ./state/desk
import ./state/selection
import ./views/inspector { Inspector }
import ./views/map { BlockMap }

view Page() {
  <div class="page">
    <header>
      <h1>"Solar Panel Reshuffle Map"</h1>
    </header>
    <main>
      <section class="record" aria-label="Drawing">
        <BlockMap plan={desk.current}/>
      </section>
      <aside class="margin">
        if selection.slot is some(slot) { <Inspector plan={desk.current} slot={slot}/> }
      </aside>
    </main>
  </div>
}
