// The day's account, which takes the ledger's place at dusk.
import fields
import icons { Icon }
import extra/data_table
import ../game
import ../mornings { StartWeekOverButton }
import ../rules/reading { Reader }
import ../rules/sun
import ../shelf { Shelf }
import ../vaults
import ./evenings { Evening }
import ./print
import ./week { WeekSoFar }

table rank(has_everyone_finished: Bool, books: Size) -> Str {
  true | _       => "A second sun"
  _    | 0       => "Friend of the moths"
  _    | 1..=3   => "Candle stub"
  _    | 4..=6   => "Lamplighter"
  _    | 7..=10  => "Keeper of mirrors"
  _    | 11..=14 => "Master of the shaft"
  _    | _       => "Bringer of noon"
}

pub view Tally(evening: Evening) {
  live pages = game.day.pages_read() - game.week.morning().pages_read()
  live title = rank(game.day.has_everyone_finished(), game.tally.size)
  live has_week_ended = evening.week.is_over()

  // A week's result comes before the day's, and takes the focus.
  if @has_week_ended { <WeekSoFar week={evening.week} today={game.today}/> }
  <div>
    if @has_week_ended {
      <h3>{game.count}</h3>
    } else {
      <h2 tabindex="-1" autofocus>{game.count}</h2>
    }
    <p class="rank">"{@title} · {@pages.with_noun("page", "pages")} read"</p>
    <Shelf tally={game.tally} readers_today={game.day.readers.size}/>
  </div>
  if not evening.is_day_kept {
    <p class="alert warning" role="status">
      "This day wasn't kept: the saved week had changed since its dawn."
    </p>
  }
  if not @has_week_ended { <WeekSoFar week={evening.week} today={game.today}/> }
  <Shares/>
  <div class="choices">
    <button class.primary={mornings.next_weekday != :monday} on.click={mornings.start_day()}>
      if mornings.next_weekday == :monday {
        <Icon name={icons.rotate_ccw}/>"Play again"
      } else {
        "On to {mornings.next_weekday.label}"
      }
    </button>
    <button on.click={print.save("daylight-vault-{vaults.number}-{game.today.name}.svg")}>
      <Icon name={icons.download}/>"Save picture"
    </button>
    if mornings.next_weekday != :monday { <StartWeekOverButton/> }
  </div>
  <Books/>
}

view Shares() {
  live shares = game.exposure.shares()

  <section>
    <h3>"Where the light went"</h3>
    <div class="bar">
      for (fate, percent) in @shares key fate {
        <span class={fate.name} style.width="{percent}%"></span>
      }
    </div>
    <ul class="shares">
      for (fate, percent) in @shares key fate {
        <li class={fate.name}>"{percent}% {fate.label}"</li>
      }
    </ul>
  </section>
}

data Row { title: Text, pages: Text, finished: Text }
Row is fields.Fields

fn row_for(reader: Reader) -> Row {
  book = reader.ticket.book
  Row {
    title: book.title,
    pages: if reader.has_finished() {
      "{book.pages}"
    } else {
      "{reader.pages_read()} of {book.pages}"
    },
    finished: reader.finished_at().map(time => sun.clock(time)) else "Not yet",
  }
}

// The finished books come first, and then those that were only begun.
view Books() {
  live begun =
    game.day.readers.filter(reader => reader.pages_read() > 0 and not reader.has_finished())
  live rows = (game.tally + @begun).map(reader => row_for(reader))
  live columns = [
    data_table.column("title", "Book", sortable: false),
    data_table.column("pages", "Pages", sortable: false, numeric: true),
    data_table.column("finished", "Finished", sortable: false, numeric: true),
  ]
  live books = data_table.table(@rows, row => row.title, @columns)

  <data_table.Table
    class="books"
    table={@books}
    label="Books"
    empty="Nobody turned a page today."
    cards={false}
  />
}
