// What's said over the picture while the sun waits: a tip or the forecast at dawn, or a pause.
import ./game
import ./mornings { StartWeekOverButton }

pub view Notice() {
  if game.dawn_tip is some(tip) {
    <p class="notice" class.forecast={game.today != :monday} role="status">{tip.words}</p>
  } else if game.phase == :paused {
    <div class="notice">
      <p role="status">"The sun stands still."</p>
      <button class="primary" on.click={game.run()}>"Carry on"</button>
      <button class="ghost" on.click={mornings.start_day()}>"Start the day over"</button>
      if game.today != :monday { <StartWeekOverButton/> }
    </div>
  }
}
