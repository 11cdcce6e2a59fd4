// Each vault's week as of its last dusk, in this browser.
import storage
import ./rules/daylight { Day }
import ./rules/diary
import ./rules/weeks { SavedWeek, Week }
import ./saved_lists { read_each }

live saved = storage.slot("weeks", List<SavedWeek>(), from_text: read_each<SavedWeek>)

pub fn latest(vault: Int) -> Week { diary.latest(@saved.value, vault) }
pub fn upcoming(vault: Int) -> Week { diary.upcoming(@saved.value, vault) }
pub fn is_upcoming(week: Week) -> Bool { diary.is_upcoming(@saved.value, week) }

// A page that's frozen, or is being kept for Back and Forward, may not hear what others save.
pub fn read_again() { @saved.read_again() }

task read_on_return {
  loop {
    await Window.wait_for(["pageshow", "visibilitychange"])
    read_again()
  }
}

pub fn keep(week: Week, day: Day) -> Bool { @saved.change(all => diary.keep(edit all, week, day)) }

pub fn forget(week: Week) -> Bool { @saved.change(all => diary.forget(edit all, week)) }
