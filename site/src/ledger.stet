// The keeper's ledger, which stands beside the vault during the day.
import icons { Icon }
import ./game
import ./rules/advice
import ./rules/desks { Desk }
import ./rules/sun
import ./shelf { Shelf }

pub view Ledger() {
  <Hour/>
  <p class="advice">
    if game.phase == :dawn {
      "One sunbeam, three minutes of day. Help as many readers finish their books as you can."
    } else {
      {advice.by_day(game.legs, game.all_desks)}
    }
  </p>
  <div>
    <h2 class="count">"{game.tally.size} of {game.day.readers.size} books finished"</h2>
    <Shelf tally={game.tally} reader_count={game.day.readers.size}/>
  </div>
  <ul class="desks" aria-label="Alcoves">
    for desk in game.all_desks { <Card desk={desk}/> }
  </ul>
}

view Hour() {
  <div class="hour">
    <div>
      <p class="clock" role="timer">{sun.clock(game.day.time)}</p>
      <p class="sunlight">"The sun gives {game.day.sunlight()} candles"</p>
    </div>
    <button on.click={game.toggle_pause()}>
      <Icon name={if game.phase == :running { icons.pause } else { icons.play }}/>
      match game.phase {
        :dawn => "Begin"
        :paused => "Resume"
        else => "Pause"
      }
    </button>
    <progress aria-label="From dawn to dusk" max={sun.dusk} value={game.day.time}></progress>
  </div>
}

// The cards are laid out as the alcoves are.
view Card(desk: Desk) {
  <li class="is-{desk.status().name}">
    if desk.reader is some(reader) {
      book = reader.ticket.book
      <strong style.color="hsl({reader.ticket.hue} 60% 74%)">{reader.ticket.name}</strong>
      <cite>{book.title}</cite>
      <span>"{reader.pages_read()} of {book.pages} pages"</span>
    }
    <span class="light-level">{desk.caption()}</span>
  </li>
}
