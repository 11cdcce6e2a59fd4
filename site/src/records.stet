// Each vault's best day and best week, in this browser.
import json { Json }
import storage
import ./rules/outcomes { Outcome }

data Record { vault: Int, books: Int }
Record is Json

live saved = storage.slot("records", List<Record>())

pub fn best(vault: Int) -> Int? {
  claim if result is some(books) { 0 <= books <= 18 }

  @saved.value.first_where(record => record.vault == vault)?.books
}

pub fn enter(vault: Int, books: Int) {
  @saved.change(records => {
    if records.any(record => record.vault == vault and record.books >= books) { return }
    records.retain(record => record.vault != vault)
    records.push(Record { vault, books })
  })
}

data WeekRecord { vault: Int, outcome: Outcome }
WeekRecord is Json

live week_records = storage.slot("week-records", List<WeekRecord>())

pub fn best_week(vault: Int) -> Outcome? {
  claim if result is some(:short(books)) { 0 <= books <= 35 }
  claim if result is some(:full(_, at)) { 0 <= at <= 180_000 }

  @week_records.value.first_where(record => record.vault == vault)?.outcome
}

pub fn enter_week(vault: Int, outcome: Outcome) {
  @week_records.change(records => {
    if records.any(
      record => record.vault == vault and not outcomes.beats(outcome, record.outcome)
    ) {
      return
    }

    records.retain(record => record.vault != vault)
    records.push(WeekRecord { vault, outcome })
  })
}
