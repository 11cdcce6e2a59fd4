// The most books that have been finished in each vault, in this browser.
import json { Json }
import storage

data Record { vault: Int, books: Int }
Record is Json

live saved = storage.slot("records", List<Record>())

pub fn best(vault: Int) -> Int? {
  @saved.value.first_where(record => record.vault == vault)?.books
}

pub fn enter(vault: Int, books: Int) {
  @saved.change(records => {
    if records.any(record => record.vault == vault and record.books >= books) { return }
    records.retain(record => record.vault != vault)
    records.push(Record { vault, books })
  })
}
