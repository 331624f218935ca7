// Output recovered against the work that it takes, beside two other ways of doing the job.
import ../rules/advice
import ../rules/output
import ../rules/plan { Plan }
import ../rules/progress { Stage, end_of, kilowatts }
import ./chart { Chart }

pub view Figures(plan: Plan, stages: List<Stage>) {
  live untouched = plan.untouched()
  live patched = progress.stages_of(advice.patch_in_place(@untouched))
  live suggested = progress.stages_of(advice.suggested(@untouched))
  live if_unbroken = output.watts_if_unbroken(@untouched.survey)

  live end = end_of(stages)
  live summary = progress.output_summary(plan)

  <section class="figures" aria-label="Figures">
    <dl>
      <div>
        <dt class="caption">"Recovered"</dt>
        <dd class.loss={@end.recovered < 0}>{kilowatts(@end.recovered)}</dd>
      </div>
      <div><dt class="caption">"Handled"</dt><dd>"{@end.handled}"</dd></div>
      <div><dt class="caption">"Carried"</dt><dd>"{@end.meters.with_commas()} m"</dd></div>
    </dl>
    <p id="block-output">
      "{@summary} "
      "With nothing broken, the block would give {kilowatts(@if_unbroken)}."
    </p>
    <div class="charts">
      for cost in chart.Cost.all {
        <Chart cost={cost} yours={stages} patched={@patched} suggested={@suggested}/>
      }
    </div>
    <ul class="rivals">
      <li class="yours">"Your plan " <span>{@end.summary()}</span></li>
      <li class="patched">"Patch in place " <span>{end_of(@patched).summary()}</span></li>
      <li class="suggested">"Suggested " <span>{end_of(@suggested).summary()}</span></li>
    </ul>
  </section>
}
