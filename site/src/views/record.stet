// The whole drawing: the key, the map, the yard, and a note of what has just happened.
import ../rules/plan { Plan }
import ../state/desk
import ./map { BlockMap }
import ./title_block { Key, TitleBlock }
import ./yard { Scrap, Stock }

pub view Record(plan: Plan) {
  <section class="record" aria-label="Drawing">
    <Key/>
    <BlockMap plan={plan}/>
    <div class="yard">
      <Stock plan={plan}/>
      <Scrap plan={plan}/>
      <TitleBlock plan={plan}/>
    </div>
    <div class="note">
      <span class="caption">"Note"</span><p id="news" role="status">{desk.news}</p>
    </div>
  </section>
}
