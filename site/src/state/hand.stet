// The panel that's in hand, whether it's being dragged or was picked up by a click or a key. The
// plan doesn't change until it's put down, so there's nothing for an interruption to undo.
import browser
import page
import extra/sortable/dragging { Point }
import ../rules/block { Place }
import ../rules/drawing
import ../rules/forecast
import ../rules/panels { PanelId }
import ./desk
import ./rehearsal
import ./selection

pub var held: PanelId? = none

// Where the held panel would land.
pub var aim: Place? = none

live drag = dragging.drag<PanelId>(
  on.lift: pick_up(value),
  on.follow: aim_at_pointer(),
  on.drop: drop(),
  on.cancel: let_go(),
)

pub live is_dragging = @drag.is_lifted and @held is not none
pub live pointer = @drag.pointer

pub live preview: List<Text> = if @held is some(panel) and @aim is some(place) {
  forecast.sentences(desk.current, panel, place)
} else {
  []
}

// After an undo or another tab's edit, the panel may not be where it was picked up.
task let_go_when_plan_changes {
  restart on desk.current

  let_go()
}

task scroll_while_dragging {
  run while @is_dragging

  map = document.query_selector("#map-frame")?.as<HTMLElement>() else return
  var last_frame = await Window.next_frame()
  loop {
    now = await Window.next_frame()
    @drag.scroll_near_edges(map, min(now - last_frame, 50.0))
    last_frame = now
    aim_at_pointer()
  }
}

pub fn press(panel: PanelId, event: PointerEvent) {
  if not rehearsal.is_part_way { @drag.begin(panel, event.handle) }
}

pub fn pick_up(panel: PanelId) {
  if rehearsal.is_part_way { return }
  rehearsal.stop()
  (@held, @aim) = (panel, none)
  if desk.current.layout.places[panel] is :rack(slot) { selection.focus(slot) }
}

pub fn aim_at(place: Place?) {
  if @held is not none and @aim != place { @aim = place }
}

// Picking a panel up gives its own place the focus, which isn't yet a choice of where it goes.
pub fn aim_at_focus(place: Place) {
  panel = @held else return
  if @aim is not none or place != desk.current.layout.places[panel] { aim_at(place) }
}

// The mouse may have moved the aim away from the focus, and the forecast is for the aim.
pub fn put_down_by_key(focused: Place) { put_down(@aim else focused) }

pub fn put_down(place: Place) {
  panel = @held else return
  let_go()
  desk.put(panel, place)
  if desk.current.layout.places[panel] is :rack(slot) { selection.focus(slot) }
}

pub fn let_go() {
  @drag.stop()
  (@held, @aim) = (none, none)
}

fn aim_at_pointer() { aim_at(place_under(@drag.pointer)) }

fn drop() {
  if place_under(@drag.pointer) is some(place) { put_down(place) } else { let_go() }
}

fn place_under(point: Point) -> Place? {
  // In a short window the note lies over the drawing.
  if is_inside(point, ".note") { return none }
  if is_inside(point, "#stock") { return :stock }
  if is_inside(point, "#scrap") { return :scrap }
  if not is_inside(point, "#map-frame") { return none }

  map = try page.rect("#map")
  scale = F64(drawing.width) / map.width
  :rack(try drawing.slot_at((point.x - map.x) * scale, (point.y - map.y) * scale))
}

fn is_inside(point: Point, selector: Str) -> Bool {
  box = page.rect(selector) else return false
  box.x <= point.x < box.x + box.width and box.y <= point.y < box.y + box.height
}
