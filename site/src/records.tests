import test_tabs { BrowserTab, css, wait }
import ./helpers {
  bests, dawn_beam, drag, last_friday, open_saved, open_vault, play_dark_day, play_short_monday,
  wims_globe,
}
import ./rules/weeks { SavedWeek }

with test_tabs

// Friday's dawn, with one page of the week left to read, and low bests.
fn open_with_one_page_to_go() -> BrowserTab {
  tab = open_saved(last_friday(203))
  tab.store(:local, "records", `[{"vault":1,"books":0}]`)
  tab.store(:local, "week-records", `[{"vault":1,"outcome":{"short":31}}]`)
  expect bests(tab) == ["Best: 0 books", "Best week: 31 of 36"]
  tab
}

fn read_last_page(tab: BrowserTab) {
  drag(tab, dawn_beam, wims_globe)
  tab.click("Begin")
  wait(1s)
  expect tab.is_visible("A second sun · 1 page read")
}

test "a week that falls short by less replaces the best" {
  set_time_limit(3m)
  tab = open_with_one_page_to_go()
  play_dark_day(tab)
  tab.reload()
  expect bests(tab) == ["Best: 0 books", "Best week: 35 of 36"]
}

test "a better day and a full week replace both bests" {
  tab = open_with_one_page_to_go()
  read_last_page(tab)
  tab.reload()
  expect bests(tab) == ["Best: 1 book", "Best week: Friday 6:00 am"]
}

test "an earlier finish replaces the best week" {
  tab = open_saved(SavedWeek { ..last_friday(203), days_played: 3 })
  tab.store(:local, "week-records", `[{"vault":1,"outcome":{"full":["friday",7500]}}]`)
  expect tab.is_visible("Best week: Friday 6:30 am")
  read_last_page(tab)
  tab.reload()
  expect tab.is_visible("Best week: Thursday 6:00 am")
}

test "a best of 99 books counts as none, and the next day's tally replaces it" {
  set_time_limit(3m)
  (tab, second_vault) = (open_vault(), open_vault("/?vault=2"))
  tab.store(:local, "records", `[{"vault":1,"books":99},{"vault":2,"books":7}]`)
  tab.store(:local, "week-records", `[{"vault":1,"outcome":{"short":99}}]`)
  second_vault.reload()
  expect bests(tab) == ["No tally yet"] and bests(second_vault) == ["Best: 7 books"]
  play_short_monday(tab)
  expect bests(tab) == ["Best: 1 book"] and bests(second_vault) == ["Best: 7 books"]
}

// Saves vault 1's best day and week, given as JSON, between sound ones of vaults 2 and 3.
fn save_bests(tab: BrowserTab, books: Str, outcome: Str) {
  days = `[{"vault":2,"books":7},{"vault":1,"books":?},{"vault":3,"books":18}]`
  weeks = `[{"vault":2,"outcome":{"short":0}},{"vault":1,"outcome":?},`
    + `{"vault":3,"outcome":{"full":["friday",180000]}}]`
  tab.store(:local, "records", days.replace("?", books))
  tab.store(:local, "week-records", weeks.replace("?", outcome))
  tab.reload()
}

fn expect_others_stay(tab: BrowserTab) {
  tab.click("Next vault")
  expect bests(tab) == ["Best: 7 books", "Best week: 0 of 36"]
  tab.click("Next vault")
  expect bests(tab) == ["Best: 18 books", "Best week: Friday 6:00 pm"]
}

test "a best day is believed just when a day could give it, and no other best goes with it" {
  tab = open_vault()
  books = each("-1", "0", "18", "19", "2.5", "99999999999999999999", `"moths"`)
  save_bests(tab, books, `{"short":35}`)
  day = if books is "0" | "18" { "Best: {books} books" } else { "No tally yet" }
  expect bests(tab) == [day, "Best week: 35 of 36"]
  expect_others_stay(tab)
}

test "a best week is believed just when it's in range, and no other best goes with it" {
  tab = open_vault()
  outcome = each(
    `{"short":-1}`,
    `{"short":36}`,
    `{"full":["thursday",-1]}`,
    `{"full":["thursday",180001]}`,
    `{"full":["sunday",0]}`,
    "null",
  )
  save_bests(tab, "3", outcome)
  expect bests(tab) == ["Best: 3 books"]
  expect_others_stay(tab)
  tab.visit("/")
  save_bests(tab, "3", `{"full":["thursday",0]}`)
  expect bests(tab) == ["Best: 3 books", "Best week: Thursday 6:00 am"]
}

test "a week's end replaces damaged bests with lower real ones, and leaves other vaults' alone" {
  set_time_limit(3m)
  tab = open_saved(last_friday(4))
  save_bests(tab, "19", each(`{"short":36}`, `{"full":["thursday",180001]}`))
  tab.set_frame_rate(4)
  play_dark_day(tab)
  tab.reload()
  expect bests(tab) == ["Best: 0 books", "Best week: 35 of 36"]
  expect_others_stay(tab)
}
