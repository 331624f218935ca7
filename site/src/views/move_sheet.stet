// The numbered sheet for the crew.
import browser
import icons { Icon }
import extra/data_table { Query, column }
import ../rules/progress
import ../rules/sheet
import ../rules/sheet_lines
import ../state/desk
import ../state/rehearsal
import ./player { Player }
import ../rules/block

// The order is what makes the sheet safe to follow, so it can't be sorted.
live columns = [
  column("number", "No.", sortable: false),
  column("string", "String", sortable: false),
  column("job", "Job", sortable: false),
  column("panel", "Panel", sortable: false),
  column("from", "From", sortable: false),
  column("to", "To", sortable: false),
  column("meters", "m", sortable: false),
]

// Every line fits on the table's first page, which is the only one that's shown or printed.
live all_lines = Query { page_size: sheet.most_moves }

fn download() {
  subject = if desk.current.is_own { desk.current.site } else { "storm-{desk.current.storm}" }
  Files.download(File([sheet_lines.to_csv(desk.lines)], "move-sheet-{subject}.csv"))
}

pub view MoveSheet() {
  live dead = desk.current.dead_strings()
  live wasted = desk.current.sound_in_scrap().size

  <section class="move-sheet" aria-label="Sheet for the crew">
    <header>
      <h2 class="caption">
        "Move sheet, "
        if desk.current.is_own { "Own survey" } else { "storm no. {desk.current.storm}" }
      </h2>
      <button class="small" disabled={desk.moves.is_empty()} on.click={download()}>
        <Icon name={icons.download}/>"CSV"
      </button>
      <button class="small" disabled={desk.moves.is_empty()} on.click={await rehearsal.print()}>
        <Icon name={icons.printer}/>"Print"
      </button>
    </header>
    <p class="site">{desk.current.site}</p>
    if desk.moves.is_empty() {
      <p class="empty">
        "There's nothing for the crew to do yet. Move some panels on the Plan tab."
      </p>
    } else {
      <p id="sheet-summary">
        {summary(progress.end_of(desk.stages))}
        " Follow the moves in order, and each position will be clear when it's needed."
      </p>
      if desk.moves.any(move => move.job() == :fit_new) {
        <p><b>"Any new panel will do,"</b> " since the N numbers are only the map's labels."</p>
      }
      if @wasted > 0 {
        <p class="wasteful">
          <b>"This sheet scraps {@wasted.with_noun("sound panel", "sound panels")}."</b>
        </p>
      }
      if not @dead.is_empty() {
        <p class="unfinished">
          "These strings will still give nothing: {@dead.map(block.string_name).join(", ")}."
        </p>
      }
      <Player/>
      <Lines/>
    }
  </section>
}

fn summary(end: progress.Stage) -> Text {
  work = "{end.handled.with_noun("panel", "panels")}, carried {end.meters.with_commas()} m in all"
  "{work}, to recover {progress.kilowatts(end.recovered)}."
}

view Lines() {
  live table = data_table.table(desk.lines, line => "{line.number}", @columns, @all_lines)
  live current = rehearsal.latest.map(_ => rehearsal.moves_made)

  task follow_rehearsal {
    restart on @current

    await next_draw()
    scroll_to_current_line()
  }

  <data_table.Table table={@table} label="Moves" cards={false} class="lines">
    view cell(line, field) {
      if field == "number" {
        <button
          class="plain row-link"
          aria-label="Show move {line.number}"
          aria-current={if line.number == @current { "step" } else { none }}
          on.click={rehearsal.go_to(line.number)}
        >
          "{line.number}"
        </button>
      } else {
        {@table.cell_text(line, field)}
      }
    }
  </data_table.Table>
}

// This scrolls only the table, since scrolling the page would take the map out of view.
fn scroll_to_current_line() {
  box = document.query_selector(".lines") else return
  line = document.query_selector(".lines tr:has([aria-current])") else return
  (outer, inner) = (box.get_bounding_client_rect(), line.get_bounding_client_rect())
  if inner.top < outer.top + inner.height or inner.bottom > outer.bottom {
    box.scroll_top += inner.top - outer.top - outer.height / 3.0
  }
}
