// Each vault's week as of its last dusk, in this browser.
import json { RawJson }
import storage
import ./rules/daylight { Day }
import ./rules/diary
import ./rules/weeks { SavedWeek, Week }

live saved = storage.slot("weeks", List<SavedWeek>(), from_text: read_each)

// One week that can't be read doesn't take the other vaults' with it.
fn read_each(text: Str) -> List<SavedWeek>? {
  parts = try json.try_decode<List<RawJson>>(text)
  parts.filter_map(part => json.try_decode<SavedWeek>(part.text()))
}

pub fn latest(vault: Int) -> Week { diary.latest(@saved.value, vault) }
pub fn upcoming(vault: Int) -> Week { diary.upcoming(@saved.value, vault) }

pub fn keep(week: Week, day: Day) -> Bool { @saved.change(all => diary.keep(edit all, week, day)) }

pub fn forget(vault: Int) { @saved.change(all => diary.forget(edit all, vault)) }
