// A walk through the move sheet, which shows the block as it will be after each move.
import ./desk
import ./hand
import ./selection

const pace = 700ms

// How many moves have been made, or none if the map is showing the plan itself.
var step: Int? = none

pub var is_playing = false

pub live moves_made = min(@step else desk.moves.size, desk.moves.size)
pub live latest = if @step is none { none } else { desk.moves[..@moves_made].last() }

// The map can't be edited meanwhile, since its panels aren't yet where the plan has them.
pub live is_part_way = @moves_made < desk.moves.size

pub live shown = if @is_part_way {
  desk.current.after(desk.moves[..@moves_made])
} else {
  desk.current
}

task stop_when_plan_changes {
  restart on desk.current

  stop()
}

// This is for the browser's own Print. It comes too late when the page itself prints.
task stop_for_printing {
  loop {
    await Window.wait_for(["beforeprint"])
    stop()
  }
}

task advance {
  run while @is_playing

  while @is_part_way {
    await sleep(pace)
    show(@moves_made + 1)
  }

  @is_playing = false
}

fn show(number: Int) {
  hand.let_go()
  selection.clear()
  @step = number.clamp(0, desk.moves.size)
}

pub fn go_to(number: Int) {
  @is_playing = false
  show(number)
}

pub fn play_or_pause() {
  if not @is_part_way { show(0) }
  @is_playing = not @is_playing
}

pub fn stop() { (@step, @is_playing) = (none, false) }

pub fn print() {
  // The page stands still while it's printed, so by then it has to show the finished plan.
  claim before Window.print() { stop called }

  stop()
  await next_draw()
  Window.print()
}
