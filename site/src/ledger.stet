// The keeper's ledger, which stands beside the vault during the day.
import icons { Icon }
import ./game
import ./mornings { StartWeekOverButton }
import ./rules/advice
import ./rules/desks { Desk }
import ./rules/roster { readers_in_a_week }
import ./rules/sun
import ./rules/weeks
import ./shelf { Shelf }

pub view Ledger() {
  <Hour/>
  <p class="advice">
    if game.phase != :dawn {
      {advice.at_closing(game.day.stragglers()) else advice.by_day(game.legs, game.all_desks)}
    } else if game.today == :monday {
      "One sunbeam, Monday to Friday. Finish all {readers_in_a_week} books as soon as you can."
    } else {
      "The sun waits while you set out the glass. Press Begin when you're ready."
    }
  </p>
  <div>
    <p class="week-count">{weeks.standing(game.today, game.week.books() + game.tally.size)}</p>
    <h2 class="count">{game.count}</h2>
    <Shelf tally={game.tally} readers_today={game.day.readers.size}/>
  </div>
  <ul class="desks" aria-label="Alcoves">
    for desk in game.all_desks { <Card desk={desk}/> }
  </ul>
  if game.phase == :dawn and game.today != :monday { <StartWeekOverButton/> }
}

view Hour() {
  <div class="hour">
    <div>
      <p class="clock" role="timer">{sun.clock(game.day.time)}</p>
      <p class="sunlight">"The sun gives {game.day.sunlight()} candles"</p>
    </div>
    <button on.click={game.toggle_pause()}>
      <Icon name={if game.phase == :running { icons.pause } else { icons.play }}/>
      match game.phase {
        :dawn => "Begin"
        :paused => "Resume"
        else => "Pause"
      }
    </button>
    <div class="day-bar">
      <progress aria-label="From dawn to dusk" max={sun.dusk} value={game.day.time}></progress>
      for hour in game.day.weather.cloudy_hours {
        <span
          class="cloudy-hour"
          role="img"
          aria-label="Cloudy from {sun.clock(hour * sun.hour)}"
          style.grid-column="{hour + 1}"
        >
          <Icon name={icons.cloud}/>
        </span>
      }
    </div>
  </div>
}

// The cards are laid out as the alcoves are.
view Card(desk: Desk) {
  <li class="is-{desk.status().name}">
    if desk.reader is some(reader) {
      book = reader.ticket.book
      <strong style.color="hsl({reader.ticket.hue} 60% 74%)">{reader.ticket.name}</strong>
      <cite>{book.title}</cite>
      <span>"{reader.pages_read()} of {book.pages} pages"</span>
    }
    <span class="light-level">{desk.caption()}</span>
    <small class="to-go">"{game.week.left_in(desk.id, game.tally)} to go"</small>
    if game.day.next_reader(desk.id) is some(next) {
      <small class="next">"Next: {next.ticket.name}, {next.ticket.candles} candles"</small>
    }
  </li>
}
