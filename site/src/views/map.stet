// The block, seen from above.
import ../rules/block { Place, Slot, StringId, row_count, row_length }
import ../rules/drawing
import ../rules/panels { PanelId }
import ../rules/plan { Plan }
import ../rules/walking { Spot }
import ../state/desk
import ../state/hand
import ../state/rehearsal
import ../state/selection
import ../state/surveying
import ./symbol { Symbol }
import ./trails { Arrowhead, Route, Trails }

// The Plan and Move sheet tabs' map, where she ticks strings and moves panels.
pub view BlockMap(plan: Plan) {
  <Drawing label="Map of the block">
    <Arrowhead/>
    for string in block.strings {
      <StringGroup plan={plan} string={string}>
        if not rehearsal.is_part_way {
          <StripBox string={string} is_checked={plan.ticked.has(string)}/>
        }
        for slot in block.slots_of(string) {
          panel = plan.layout.panel_at(slot)
          <Position
            plan={plan}
            slot={slot}
            panel={panel}
            class.held={panel is not none and panel == hand.held}
            on.click={select_or_put_down(slot)}
            on.pointerdown={hand.press(panel else return, event)}
            on.pointermove={hand.aim_at(:rack(slot))}
            on.focus={hand.aim_at_focus(:rack(slot))}
            on.arrow={hand.aim_at(:rack(value))}
            on.key_press={pick_up_or_put_down(slot, panel)}
          />
        }
      </StringGroup>
    }
    if rehearsal.latest is some(move) {
      <Route key={rehearsal.moves_made} from={move.from} to={move.to}/>
    }
    if selection.slot is some(slot) {
      <Outline slot={slot}/>
      <Journeys plan={plan} slot={slot}/>
    }
    if hand.aim is some(:rack(slot)) { <Frame slot={slot} class="aim"/> }
  </Drawing>
}

fn select_or_put_down(slot: Slot) {
  if hand.held is none { selection.focus(slot) } else { hand.put_down(:rack(slot)) }
}

fn pick_up_or_put_down(slot: Slot, panel: PanelId?) {
  if hand.held is none {
    hand.pick_up(panel else return)
  } else {
    hand.put_down_by_key(:rack(slot))
  }
}

// The Survey tab's map, where a press corrects the panel that was found there.
pub view SurveyMap(plan: Plan) {
  <Drawing label="Map of the block as found">
    for string in block.strings {
      <StringGroup plan={plan} string={string}>
        for slot in block.slots_of(string) {
          <Position
            plan={plan}
            slot={slot}
            panel={panels.found_in(slot)}
            on.click={surveying.press(slot)}
            on.key_press={surveying.press(slot)}
          />
        }
      </StringGroup>
    }
    if selection.slot is some(slot) { <Outline slot={slot}/> }
  </Drawing>
}

view Drawing(label: Str, children: view()) {
  <div id="map-frame">
    <svg id="map" viewBox="0 0 {drawing.width} {drawing.height}" role="group" aria-label={label}>
      <Grid/>
      children()
    </svg>
  </div>
}

// The numbers of the rows and positions, and the aisles.
view Grid() {
  <g class="grid" aria-hidden="true">
    for column in 0..row_length {
      <text x={drawing.center_of(:rack(column)).x} y="19">"{column + 1}"</text>
    }
    <text x="25" y="19">"POS"</text>
    for row in 0..row_count {
      y = drawing.center_of(:rack(row * row_length)).y
      <circle cx="25" cy={y} r="12"/>
      <text class="row-number" x="25" y={y + 4}>"{row + 1}"</text>
    }
    <text x="25" y={drawing.height - 16}>"ROW"</text>
    for east in walking.aisles {
      x = drawing.point_of(Spot { east, south: 0 }).x
      <line x1={x} y1="10" x2={x} y2={drawing.height}/>
    }
  </g>
}

view StringGroup(plan: Plan, string: StringId, children: view()) {
  live corner = drawing.corner_of(string)

  <g role="group" aria-label="String {block.string_name(string)}">
    if plan.ticked.has(string) {
      <rect
        class="ticked"
        x={@corner.x - 5}
        y={@corner.y - 21}
        width={drawing.string_width + 10}
        height={drawing.panel_height + 26}
      />
    }
    <Tag plan={plan} string={string}/>
    children()
  </g>
}

view Tag(plan: Plan, string: StringId) {
  live corner = drawing.corner_of(string)
  live watts = plan.string_watts(string)

  <text class="tag" class.dead={@watts == 0} x={@corner.x + 1} y={@corner.y - 8}>
    <tspan class="name">"{block.string_name(string)} "</tspan>
    "{@watts.with_commas()} W"
  </text>
}

view StripBox(string: StringId, is_checked: Bool) {
  live corner = drawing.corner_of(string)

  <g
    class="strip-box"
    transform="translate({@corner.x + drawing.string_width - 11} {@corner.y - 17})"
    role="checkbox"
    tabindex={if string == selection.string { 0 } else { -1 }}
    aria-label="Strip {block.string_name(string)}"
    aria-checked={is_checked}
    on.click={desk.toggle_tick(string)}
    on.keydown.space.prevent={if not event.repeat { desk.toggle_tick(string) }}
  >
    <rect class="reach" x="-48" y="-7" width="66" height="23"/>
    <text x="-5" y="9">"strip"</text>
    <rect class="box" width="10" height="10"/>
    if is_checked { <path d="M2 5l2 2.5 4-5"/> }
  </g>
}

// The arrow keys select a neighbor, which `on.arrow` hears. `on.key_press` hears Enter and Space.
view Position(plan: Plan, slot: Slot, panel: PanelId?, on.key_press, on.arrow: Slot, ...g) {
  fn press_key(event: KeyEvent) {
    if selection.neighbor(slot, event.key) is some(next) {
      selection.focus(next)
      on.arrow(next)
      event.prevent_default()
    } else if event.key is "Enter" | " " {
      if not event.repeat { on.key_press() }
      event.prevent_default()
    }
  }

  center = drawing.center_of(:rack(slot))
  <g
    id="slot-{slot}"
    class="position"
    transform="translate({center.x} {center.y})"
    role="button"
    tabindex={if slot == (selection.slot else 0) { 0 } else { -1 }}
    aria-label="{Place.rack(slot).label()}: {symbol.describe(plan, panel)}"
    on.keydown={press_key(event)}
    ...
  >
    <Symbol look={symbol.look_of(plan, panel)}/>
  </g>
}

// A heavy line goes round the whole string, and a lighter one round the selected position.
view Outline(slot: Slot) {
  live corner = drawing.corner_of(block.string_of(slot))

  <rect
    class="outline"
    x={@corner.x - 3}
    y={@corner.y - 4}
    width={drawing.string_width + 6}
    height={drawing.panel_height + 8}
  />
  <Frame slot={slot} class="cursor"/>
}

// Where the selected string's survivors went, and how the selected panel gets to its position.
view Journeys(plan: Plan, slot: Slot) {
  live panel = plan.layout.panel_at(slot)

  <Trails plan={plan} string={block.string_of(slot)}/>
  for number, move in desk.moves[..rehearsal.moves_made] key number {
    if move.panel == @panel { <Route from={move.from} to={move.to}/> }
  }
}

view Frame(slot: Slot, ...rect) {
  live center = drawing.center_of(:rack(slot))

  <rect
    x={@center.x - drawing.panel_width / 2}
    y={@center.y - drawing.panel_height / 2}
    width={drawing.panel_width}
    height={drawing.panel_height}
    ...
  />
}
