// The whole drawing: the key, the map, the yard, and a note of what has just happened.
import ../rules/panels { serial }
import ../rules/plan { Plan }
import ../state/desk
import ../state/hand
import ../state/news
import ../state/rehearsal
import ./map { BlockMap, SurveyMap }
import ./survey { Ratings, SurveyTools }
import ./symbol
import ./title_block { Key, TitleBlock }
import ./yard { Scrap, Stock }

pub view Record(plan: Plan) {
  <section
    class="record"
    aria-label="Drawing"
    on.touchmove={if hand.is_dragging { event.prevent_default() }}
  >
    <Key plan={plan}/>
    <BlockMap plan={plan}/>
    <div class="yard">
      <Stock plan={plan}/>
      <Scrap plan={plan}/>
      <TitleBlock plan={plan}/>
    </div>
    <Note/>
  </section>
}

// The block as found, where a click corrects a panel instead of moving it.
pub view SurveyRecord(plan: Plan) {
  <section class="record" aria-label="Drawing">
    <SurveyTools/>
    <Key plan={plan}/>
    <SurveyMap plan={plan}/>
    <div class="yard surveyed">
      <Ratings plan={plan}/>
      <TitleBlock plan={plan}/>
    </div>
    <Note/>
  </section>
}

view Note() {
  <div class="note">
    <span class="caption">
      if hand.held is none { "Note" } else { "In hand" }
    </span>
    <p id="news" role="status">{@note}</p>
    if hand.held is not none and not hand.is_dragging {
      <button class="small" on.click={hand.let_go()}>"Cancel"</button>
    } else if rehearsal.is_part_way {
      <button class="small" on.click={rehearsal.stop()}>"Back to editing"</button>
    }
  </div>
}

live note = if not hand.preview.is_empty() {
  hand.preview.join(" ")
} else if hand.held is not none {
  "{symbol.describe(desk.current, hand.held)}. Choose where it goes."
} else if rehearsal.latest is some(move) {
  "After move {rehearsal.moves_made} of {desk.moves.size}: {serial(move.panel)}, {move.from.label()} → {move.to.label()}."
} else if rehearsal.is_part_way {
  "Before the first move."
} else {
  news.latest
}
