// The Survey tab's controls, with which she enters what she found.
import icons { Icon }
import uploads
import ../rules/block { Place, Slot }
import ../rules/corrections { count_rule, name_rule, rating_rule }
import ../rules/panels { serial }
import ../rules/plan { Plan }
import ../rules/progress
import ../state/desk
import ../state/selection
import ../state/surveying
import ./entry { Entry }

pub view SurveyTools() {
  <div class="tools">
    <div class="segmented" role="group" aria-label="What a click on a panel does">
      for tool in surveying.Tool.all {
        <button
          class="small"
          aria-pressed={surveying.tool == tool}
          on.click={surveying.take_up(tool)}
        >
          {tool.label}
        </button>
      }
    </div>
    <button class="small" on.click={desk.new_survey()}>
      <Icon name={icons.file_plus}/>"New survey"
    </button>
    <button class="small" on.click={surveying.save()}>
      <Icon name={icons.download}/>"Save survey"
    </button>
    <uploads.FileButton
      class="small"
      accept=".csv,text/csv"
      multiple={false}
      on.files={for file in value { surveying.load(file) }}
    >
      <Icon name={icons.upload}/>"Load survey"
    </uploads.FileButton>
    if surveying.file_refusal is some(reason) { <p class="danger" role="alert">{reason}</p> }
  </div>
}

pub view Ratings(plan: Plan) {
  <section class="ratings" aria-label="Ratings">
    if selection.slot is some(slot) {
      <RatingsAt plan={plan} slot={slot}/>
    } else {
      <h2 class="caption">"Ratings"</h2>
      <p class="muted">
        "A click on a panel marks it broken, or sound again. To rate a panel or its string instead, "
        "choose Rate above the map."
      </p>
    }
  </section>
}

view RatingsAt(plan: Plan, slot: Slot) {
  live string = block.string_of(slot)
  live watts = plan.survey[slot].watts
  live is_uniform = block.slots_of(@string).all(other => plan.survey[other].watts == @watts)
  live state = if plan.survey[slot].is_broken {
    "broken"
  } else if panels.is_weakened(plan.survey, slot) {
    "weakened"
  } else {
    "sound"
  }

  <h2 class="caption">"{Place.rack(slot).label()}: {serial(slot)}, {@state}"</h2>
  <div class="pair">
    <Entry
      id="panel-rating"
      label="Watts of {serial(slot)}"
      subject={serial(slot)}
      shown="{@watts}"
      inputmode="numeric"
      rule={rating_rule}
      read_typed={corrections.panel_rating(slot, _)}
    />
    <Entry
      id="string-rating"
      label="Watts of all in {block.string_name(@string)}"
      subject="String {block.string_name(@string)}"
      shown={if @is_uniform { "{@watts}" } else { "" }}
      placeholder="Mixed"
      inputmode="numeric"
      rule={rating_rule}
      read_typed={corrections.string_rating(@string, _)}
    />
  </div>
}

pub view Survey(plan: Plan) {
  live broken = plan.broken_count()
  live summary = progress.output_summary(plan)

  <section class="part" aria-label="As found">
    <h2 class="caption">"As found"</h2>
    <p id="as-found">
      "{@broken.with_noun("panel is", "panels are")} broken. "
      {@summary}
    </p>
    <p class="muted">
      "This is the block before any moves. Your plan carries on through each correction."
    </p>
  </section>
  <section class="part" aria-label="Pallet">
    <h2 class="caption">"Pallet"</h2>
    <div class="pair">
      <Entry
        id="pallet-count"
        label="New panels"
        subject="The pallet"
        shown="{plan.pallet_count()}"
        inputmode="numeric"
        rule={count_rule}
        read_typed={corrections.pallet_count}
      />
      <Entry
        id="pallet-rating"
        label="Watts of each"
        subject="The pallet"
        shown="{plan.pallet_watts}"
        inputmode="numeric"
        rule={rating_rule}
        read_typed={corrections.pallet_rating}
      />
    </div>
  </section>
  <section class="part" aria-label="Site">
    <h2 class="caption">"Site"</h2>
    <Entry
      id="site-name"
      label="Site name"
      subject="The name"
      shown={plan.site}
      rule={name_rule}
      read_typed={corrections.site_name}
    />
  </section>
  <section class="part" aria-label="The file">
    <h2 class="caption">"The file"</h2>
    <p class="muted">
      "Save survey gives a spreadsheet with the columns Row, Pos, Watts and State, which is sound or "
      "broken. A file that you load may list only some of the positions, and leaves the rest as they are."
    </p>
  </section>
}
