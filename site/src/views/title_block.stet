// The drawing's key, and the title block in its corner, which accounts for every panel.
import ../rules/plan { Plan }
import ../rules/walking { row_spacing }
import ./symbol { Look, Swatch }

fn survivor(watts: Int) -> Look { Look { tone: symbol.gray_of(watts), watts } }

// Its examples are taken from her ratings.
pub view Key(plan: Plan) {
  live ratings = symbol.bands.map(band => band.middle())
  live weakest = @ratings[0]
  live typical = @ratings[@ratings.size / 2]
  live strongest = @ratings[@ratings.size - 1]

  <ul class="key" aria-label="Key">
    <li>
      <Swatch look={survivor(@weakest)}/>
      if @strongest > @weakest { <Swatch look={survivor(@strongest)}/> }
      "Survivor, in watts"
    </li>
    <li><Swatch look={Look { tone: :weak, watts: @weakest * 13 / 15 }}/>"Weakened"</li>
    <li><Swatch look={Look { tone: :broken }}/>"Broken"</li>
    <li><Swatch look={Look { tone: :gap }}/>"Gap"</li>
    <li><Swatch look={Look { ..survivor(@typical), is_moved: true }}/>"Relocated"</li>
    <li><Swatch look={Look { tone: :new, watts: plan.pallet_watts }}/>"New"</li>
  </ul>
}

pub view TitleBlock(plan: Plan) {
  live places = plan.layout.places

  <dl class="title-block">
    <div class="whole"><dt>"Site"</dt><dd id="site">{plan.site}</dd></div>
    <div>
      <dt>"Storm"</dt>
      <dd id="storm">
        if plan.is_own { "Own survey" } else { "No. {plan.storm}" }
      </dd>
    </div>
    <div class="double"><dt>"Not to scale"</dt><dd>"Rows {row_spacing} m apart"</dd></div>
    <div><dt>"Racks"</dt><dd class="tally">"{@places.count(place => place is :rack(_))}"</dd></div>
    <div><dt>"Stock"</dt><dd class="tally">"{@places.count(place => place == :stock)}"</dd></div>
    <div><dt>"Scrap"</dt><dd class="tally">"{@places.count(place => place == :scrap)}"</dd></div>
  </dl>
}
