// The keeper's ledger, which stands beside the vault during the day.
import icons { Icon }
import ./game
import ./rules/advice
import ./rules/sun

pub view Ledger() {
  <Hour/>
  <p class="advice">
    if game.phase == :dawn {
      "One sunbeam, three minutes of day. Help as many readers finish their books as you can."
    } else {
      {advice.by_day(game.legs, game.all_desks)}
    }
  </p>
}

view Hour() {
  <div class="hour">
    <div>
      <p class="clock" role="timer">{sun.clock(game.day.time)}</p>
      <p class="sunlight">"The sun gives {sun.candles(game.day.time)} candles"</p>
    </div>
    <button on.click={if game.phase == :running { game.pause() } else { game.run() }}>
      <Icon name={if game.phase == :running { icons.pause } else { icons.play }}/>
      match game.phase {
        :dawn => "Begin"
        :paused => "Resume"
        else => "Pause"
      }
    </button>
    <progress aria-label="From dawn to dusk" max={sun.dusk} value={game.day.time}></progress>
  </div>
}
