// The four things that bring a new morning: two that the keeper asks for, and two that the page
// follows by itself.
import ./game
import ./questions
import ./saved_weeks
import ./vaults

// The day that the saved week goes on with, which another tab can change.
pub live next_weekday = saved_weeks.upcoming(game.week.seed).today()

// Whether the saved week has changed since this day's dawn, so that the day wouldn't be kept.
pub live is_out_of_date = not saved_weeks.is_upcoming(game.week)

tested claim if game.phase == :dawn {
  game.week.saved() == saved_weeks.upcoming(vaults.number).saved()
}

// From dusk this goes on to the next day, and before then it starts the same day over.
pub action start_day() {
  skip if running

  if await questions.may_give_up_day("Start the day over?", "Start over") { load_for_button() }
}

pub view StartWeekOverButton() {
  <button class="ghost" on.click={start_week_over()}>"Start the week over"</button>
}

action start_week_over() {
  skip if running

  // If the saved week changes behind the question, a yes throws nothing away, and it's asked again.
  var has_changed = false
  loop {
    saved_weeks.read_again()
    named = saved_weeks.upcoming(game.week.seed)
    if not await questions.may_forget_week(named, has_changed) { return }
    if saved_weeks.forget(named) {
      load_for_button()
      return
    }

    has_changed = true
  }
}

// Buttons go through here, so that app.stet can claim that they ask first.
fn load_for_button() { game.load_morning() }

// By the time that the address changes, vaults.stet has done any asking.
task follow_address {
  restart on vaults.number

  game.load_morning()
}

// A dawn has no pages to lose, so it moves to the saved week's morning without asking.
task follow_saved_week {
  run while game.phase == :dawn and @is_out_of_date

  claim if old game.phase != :dawn {
    identical((game.week, game.day, game.phase), old (game.week, game.day, game.phase))
  }

  if game.phase == :dawn { game.load_morning() }
}
