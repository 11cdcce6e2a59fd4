// What the keeper is asked before a day or a week is thrown away.
import widgets/dialog
import ./game
import ./rules/weeks { Week }

pub const cost_of_giving_up = "Today's books won't be counted."

pub var is_open = false

tested claim if @is_open { game.phase != :running }

// At dawn and at dusk there's no day to lose, so nothing is asked.
pub fn may_give_up_day(question: Str, accept: Str) -> Bool {
  if not game.is_in_progress() { return true }

  await ask(question, cost_of_giving_up, accept)
}

pub fn may_forget_week(named: Week, has_changed: Bool) -> Bool {
  standing = weeks.standing(named.today(), named.books())
  lead = if has_changed { "The saved week has just changed, to" } else { "The saved week is at" }
  cost = "{lead} {standing}. Those books and pages won't be kept. Your bests will."
  await ask("Start the week over?", cost, "Start over")
}

fn ask(question: Str, cost: Str, accept: Str) -> Bool {
  game.pause()
  @is_open = true
  is_sure = await dialog.confirm(question, detail: cost, accept: accept, decline: "Stay")
  @is_open = false
  is_sure
}
