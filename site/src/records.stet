// Each vault's best day and best week, in this browser.
import json { Json }
import storage
import ./rules/bests { Best }
import ./rules/outcomes { Outcome }
import ./rules/roster { readers_in_a_week }
import ./rules/weeks { most_books_in_a_day }
import ./saved_lists { read_each }

data Record { vault: Int, books: Int }
Record is Json

Record is Best {
  fn vault_number(self) -> Int { @vault }
  fn is_in_range(self) -> Bool { 0 <= @books <= most_books_in_a_day }
  fn beats(self, holder: Record) -> Bool { @books > holder.books }
}

data WeekRecord { vault: Int, outcome: Outcome }
WeekRecord is Json

WeekRecord is Best {
  fn vault_number(self) -> Int { @vault }

  fn is_in_range(self) -> Bool {
    match @outcome {
      :short(books) => 0 <= books < readers_in_a_week
      :full(_, _) => true  // A finish is a Time, so it's always within the day.
    }
  }

  fn beats(self, holder: WeekRecord) -> Bool { outcomes.beats(@outcome, holder.outcome) }
}

live best_days = storage.slot("records", List<Record>(), from_text: read_each<Record>)
live best_weeks = storage.slot("week-records", List<WeekRecord>(), from_text: read_each<WeekRecord>)

pub fn best(vault: Int) -> Int? {
  claim if result is some(books) { 0 <= books <= 18 }

  bests.find(@best_days.value, vault)?.books
}

pub fn best_week(vault: Int) -> Outcome? {
  claim if result is some(:short(books)) { 0 <= books <= 35 }

  bests.find(@best_weeks.value, vault)?.outcome
}

pub fn enter_day(vault: Int, books: Int) {
  @best_days.change(all => bests.enter(edit all, Record { vault, books }))
}

pub fn enter_week(vault: Int, outcome: Outcome) {
  @best_weeks.change(all => bests.enter(edit all, WeekRecord { vault, outcome }))
}
