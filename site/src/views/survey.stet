// The Survey tab's controls, with which she enters what she found.
import icons { Icon }
import ../rules/block { string_count }
import ../rules/plan { Plan }
import ../rules/progress { kilowatts }
import ../state/desk

pub view SurveyTools() {
  <div class="tools">
    <button class="small" on.click={desk.new_survey()}>
      <Icon name={icons.file_plus}/>"New survey"
    </button>
  </div>
}

pub view Survey(plan: Plan) {
  live broken = plan.survey.count(panel => panel.is_broken)
  live running = block.strings.count(string => plan.string_watts(string) > 0)

  <section class="part" aria-label="As found">
    <h2 class="caption">"As found"</h2>
    <p id="as-found">
      "{@broken.with_noun("panel is", "panels are")} broken. "
      "{@running} of {string_count} strings run, and give {kilowatts(plan.block_watts())}."
    </p>
    <p class="muted">
      "This is the block before any moves. Your plan carries on through each correction."
    </p>
  </section>
}
