// The stock and the scrap, which are drawn along the south edge of the block.
import ../rules/block { Place }
import ../rules/panels { PanelId }
import ../rules/plan { Plan }
import ../state/hand
import ./symbol { Swatch }

pub view Stock(plan: Plan) {
  live new_panels = plan.new_in_stock()
  live spares = plan.layout.panels_in(:stock).filter(panel => not panels.is_new(panel))

  <section id="stock" class="bay" aria-label="Stock">
    <header>
      <h2 class="caption">"Stock"</h2>
      <span class="count">
        "{@new_panels.size} new, {@spares.size.with_noun("survivor", "survivors")}"
      </span>
    </header>
    <div class="pile">
      <div class="pallet" class.large={plan.pallet_count() > panels.usual_pallet_count}>
        if @new_panels.first() is some(top) { <LoosePanel plan={plan} panel={top}/> }
        for i in 0..plan.pallet_count() { <i class.taken={i >= @new_panels.size}></i> }
      </div>
      for panel in @spares { <LoosePanel plan={plan} panel={panel}/> }
    </div>
    <Landing place={:stock}/>
  </section>
}

pub view Scrap(plan: Plan) {
  live scrapped = plan.layout.panels_in(:scrap)
  live sound = plan.sound_in_scrap().size

  <section id="scrap" class="bay" aria-label="Scrap">
    <header>
      <h2 class="caption">"Scrap"</h2>
      <span class="count">
        "{@scrapped.size - @sound} broken" if @sound > 0 { ", {@sound} sound" }
      </span>
    </header>
    <div class="pile">
      if @scrapped.is_empty() {
        <p>"A broken panel comes here when another takes its place."</p>
      }
      for panel in @scrapped { <LoosePanel plan={plan} panel={panel}/> }
    </div>
    <Landing place={:scrap}/>
  </section>
}

// While a panel is in hand, this covers a bay, so that a click anywhere on it puts the panel there.
view Landing(place: Place) {
  fn press_key(event: KeyEvent) {
    if event.key is "Enter" | " " {
      hand.put_down_by_key(place)
      event.prevent_default()
    }
  }

  if hand.held is not none {
    <button
      class="plain landing"
      class.aimed={hand.aim == place}
      on.pointermove={hand.aim_at(place)}
      on.focus={hand.aim_at_focus(place)}
      on.click={hand.put_down(place)}
      on.keydown={press_key(event)}
    >
      "Put in {place.label().lower_ascii()}"
    </button>
  }
}

view LoosePanel(plan: Plan, panel: PanelId) {
  <button
    class="plain loose"
    class.held={hand.held == panel}
    aria-label="{plan.layout.places[panel].label()}: {symbol.describe(plan, panel)}"
    on.click={hand.pick_up(panel)}
    on.pointerdown={hand.press(panel, event)}
  >
    <Swatch look={symbol.look_of(plan, panel)}/>
  </button>
}
