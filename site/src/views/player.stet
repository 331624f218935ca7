// The controls for walking through the sheet on the map.
import icons { Icon }
import ../state/desk
import ../state/rehearsal

pub view Player() {
  <div class="player" role="group" aria-label="Walk-through">
    <button class="small play" on.click={rehearsal.play_or_pause()}>
      if rehearsal.is_playing {
        <Icon name={icons.pause}/>"Pause"
      } else {
        <Icon name={icons.play}/>"Walk through"
      }
    </button>
    <button
      class="small icon"
      aria-label="Previous move"
      disabled={rehearsal.moves_made == 0}
      on.click={rehearsal.go_to(rehearsal.moves_made - 1)}
    >
      <Icon name={icons.chevron_left}/>
    </button>
    <input
      type="range"
      aria-label="Moves made"
      min="0"
      max={desk.moves.size}
      value={rehearsal.moves_made}
      on.input={rehearsal.go_to(value)}
    />
    <button
      class="small icon"
      aria-label="Next move"
      disabled={not rehearsal.is_part_way}
      on.click={rehearsal.go_to(rehearsal.moves_made + 1)}
    >
      <Icon name={icons.chevron_right}/>
    </button>
  </div>
}
