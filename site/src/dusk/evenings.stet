// What dusk saves: the day in its week, and any new bests.
import ../records
import ../rules/daylight { Day }
import ../rules/weeks { Week }
import ../saved_weeks

// `week` is the saved week, which lacks the day if it had changed since dawn.
pub data Evening { week: Week, is_day_kept: Bool }

// Saves a day that began as `week`'s morning. One that isn't kept counts toward neither best.
pub fn save(week: Week, day: Day) -> Evening {
  is_day_kept = saved_weeks.keep(week, day)
  saved = saved_weeks.latest(week.seed)
  if is_day_kept {
    records.enter_day(saved.seed, day.tally().size)
    if saved.outcome() is some(outcome) { records.enter_week(saved.seed, outcome) }
  }

  Evening { week: saved, is_day_kept }
}
