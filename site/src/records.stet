// Each vault's best day and best week, in this browser. One that no play could give counts as none.
import json { Json }
import storage
import ./rules/outcomes { Outcome }
import ./rules/weeks { most_books_in_a_day }
import ./saved_lists { read_each }

data Record { vault: Int, books: Int }
Record is Json

fn Record.counts_for(self, vault: Int) -> Bool {
  @vault == vault and 0 <= @books <= most_books_in_a_day
}

live saved = storage.slot("records", List<Record>(), from_text: read_each<Record>)

pub fn best(vault: Int) -> Int? {
  claim if result is some(books) { 0 <= books <= 18 }

  @saved.value.first_where(record => record.counts_for(vault))?.books
}

pub fn enter(vault: Int, books: Int) {
  @saved.change(records => {
    if records.any(record => record.counts_for(vault) and record.books >= books) { return }
    records.retain(record => record.vault != vault)
    records.push(Record { vault, books })
  })
}

data WeekRecord { vault: Int, outcome: Outcome }
WeekRecord is Json

fn WeekRecord.counts_for(self, vault: Int) -> Bool {
  @vault == vault and outcomes.is_in_range(@outcome)
}

live week_records =
  storage.slot("week-records", List<WeekRecord>(), from_text: read_each<WeekRecord>)

pub fn best_week(vault: Int) -> Outcome? {
  claim if result is some(:short(books)) { 0 <= books <= 35 }

  @week_records.value.first_where(record => record.counts_for(vault))?.outcome
}

pub fn enter_week(vault: Int, outcome: Outcome) {
  @week_records.change(records => {
    if records.any(
      record => record.counts_for(vault) and not outcomes.beats(outcome, record.outcome)
    ) {
      return
    }

    records.retain(record => record.vault != vault)
    records.push(WeekRecord { vault, outcome })
  })
}
