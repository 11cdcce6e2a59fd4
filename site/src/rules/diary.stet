// The saved weeks, one to a vault, which all of a browser's tabs share.
import ./daylight { Day }
import ./weeks { SavedWeek, Week }

// A vault's week as of its last dusk, or a new one if it has none that can be read.
pub fn latest(saved: [SavedWeek], vault: Int) -> Week {
  found = saved.first_where(week => week.vault == vault) else return Week(vault)
  weeks.restore(found) else Week(vault)
}

// The week whose morning comes next.
pub fn upcoming(saved: [SavedWeek], vault: Int) -> Week {
  claim result.seed == vault and not result.is_over()

  week = latest(saved, vault)
  if week.is_over() { Week(vault) } else { week }
}

// Whether a day that begins as `week`'s morning would be kept.
pub fn is_upcoming(saved: [SavedWeek], week: Week) -> Bool {
  upcoming(saved, week.seed).saved() == week.saved()
}

// Saves a day that began as `week`'s morning. Returns false, and changes nothing, if the saved week
// has been moved on or started over since then. Another tab can do that, and so can a later visit
// in this one, from which Back returns to the page as it was left.
pub fn keep(edit saved: List<SavedWeek>, week: Week, day: Day) -> Bool {
  require not week.is_over() and week.leads_to(day)
  claim result == (upcoming(old saved, week.seed).saved() == week.saved())
  claim result == is_upcoming(old saved, week)
  claim if result and latest(saved, week.seed) returns kept { identical(kept, week.after(day)) }
  claim if not result { identical(saved, old saved) }
  claim every other in old saved { other.vault == week.seed or saved.has(other) }

  if not forget(edit saved, week) { return false }

  closed = week.after(day)
  saved.push(closed.saved())
  proof weeks.comes_back_as_saved(closed)
  true
}

// Throws away `week`. Returns false, and changes nothing, if it's no longer the saved one.
pub fn forget(edit saved: List<SavedWeek>, week: Week) -> Bool {
  claim result == (upcoming(old saved, week.seed).saved() == week.saved())
  claim if result {
    every other in saved { other.vault != week.seed }
  }

  claim if not result { identical(saved, old saved) }
  claim every other in old saved { other.vault == week.seed or saved.has(other) }

  if not is_upcoming(saved, week) { return false }
  saved.retain(other => other.vault != week.seed)
  true
}
