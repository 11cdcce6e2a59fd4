// The week's books, day by day.
import ../rules/outcomes
import ../rules/weekdays { Weekday }
import ../rules/weeks { Week }

pub view WeekSoFar(week: Week, today: Weekday) {
  <section class="week">
    if week.outcome() is some(outcome) {
      <h2 tabindex="-1" autofocus>{outcomes.headline(outcome)}</h2>
    } else {
      <h3>{weeks.standing(today, week.books())}</h3>
    }
    <dl>
      for weekday in Weekday.all {
        <div>
          <dt><abbr title={weekday.label}>{weekday.label.first_bytes(3)}</abbr></dt>
          <dd>
            if Int(weekday) < week.days_played { "{week.books_on(weekday)}" } else { "–" }
          </dd>
        </div>
      }
    </dl>
  </section>
}
