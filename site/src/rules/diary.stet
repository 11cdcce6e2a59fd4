// The saved weeks, one to a vault, which all of a browser's tabs share.
import ./daylight { Day }
import ./weeks { SavedWeek, Week }

// A vault's week as of its last dusk, or a new one if it has none that can be read.
pub fn latest(saved: [SavedWeek], vault: Int) -> Week {
  found = saved.first_where(week => week.vault == vault) else return Week(vault)
  weeks.restore(found) else Week(vault)
}

// The week whose morning comes next.
pub fn upcoming(saved: [SavedWeek], vault: Int) -> Week {
  week = latest(saved, vault)
  if week.is_over() { Week(vault) } else { week }
}

// Saves a day that began as `week`'s morning. Returns false, and changes nothing, if another tab
// has moved the saved week on or started it over since then.
pub fn keep(edit saved: List<SavedWeek>, week: Week, day: Day) -> Bool {
  if upcoming(saved, week.seed).saved() != week.saved() { return false }

  forget(edit saved, week.seed)
  saved.push(week.after(day).saved())
  true
}

pub fn forget(edit saved: List<SavedWeek>, vault: Int) { saved.retain(week => week.vault != vault) }
