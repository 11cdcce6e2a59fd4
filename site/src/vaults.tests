import test_tabs { BrowserTab, css, wait }
import ./helpers { begin_by_keys, begin_dark_day, card, load, open_vault, queue }
import ./rules/weeks { Bookmark, SavedWeek }

with test_tabs

fn layout(tab: BrowserTab) -> (Text?, List<Text>) {
  (tab.attribute(css(".pier"), "d"), tab.texts(css(".desks cite")))
}

test "a vault's address gives anyone the same vault, and Back returns to the last" {
  tab = open_vault()
  first = layout(tab)
  expect tab.is_disabled("Previous vault")
  tab.click("Next vault")
  expect tab.address() == "/?vault=2" and tab.is_visible("Vault 2") and layout(tab) != first
  expect layout(open_vault("/?vault=2")) == layout(tab)
  tab.back()
  expect layout(tab) == first
}

// The vault's Tuesday, when the first so many books on its list are finished and no other is begun.
fn open_tuesday(vault: Int, books: Int) -> BrowserTab {
  bookmarks = List.filled_by(36, i => {
    if i < books { Bookmark.finished(:monday, 170_000) } else { Bookmark.unfinished(0) }
  })

  tab = open_vault("/?vault={vault}")
  load(tab, SavedWeek { vault, days_played: 1, bookmarks })
  tab
}

fn expect_needs(tab: BrowserTab, needs: [Int]) {
  expect tab.texts(css(".light-level")) == needs.map(candles => "Needs {candles} candles")
}

test "vault 2 has the readers and clouds that it has always had" {
  tab = open_tuesday(2, 0)
  expect tab.is_visible("Forecast: 1 cloudy hour, at 12 pm.")
  expect tab.texts(css(".desks strong")) == ["Quill", "Yara", "Sanne", "Basil", "Rumi", "Farid"]
  expect_needs(tab, [20, 20, 20, 30, 15, 20])
  expect card(tab, 0)[1..3] == ["The Ninth Stair", "0 of 160 pages"]
  expect queue(tab, 0)[1] == "Next: Imani, 30 candles"
}

test "the last vault has the later readers and clouds that it has always had" {
  tab = open_tuesday(4_294_967_295, 18)
  expect tab.is_visible("Forecast: 1 cloudy hour, at 1 pm.")
  expect tab.texts(css(".desks strong")) == ["Xena", "Freya", "Ulla", "Kofi", "Teo", "Zeno"]
  expect_needs(tab, [20, 35, 30, 40, 30, 25])
  expect List.filled_by(6, alcove => card(tab, alcove)[2])
    == [168, 220, 172, 224, 164, 176].map(pages => "0 of {pages} pages")
  expect tab.texts(css(".to-go")) == List<Text>.filled(6, "3 to go")
  expect card(tab, 0)[1] == "A Book of Knots"
}

test "an address that names no vault opens the first" {
  tab = open_vault("/?vault={each("moth", "0", "-3", "9223372036854775807")}")
  expect tab.is_visible("Vault 1")
}

test "leaving in the middle of the day asks first, and the sun waits for the answer" {
  tab = open_vault()
  tab.click("Begin")
  wait(15.5s)
  tab.click("Next vault")
  wait(30s)
  tab.click("Stay")
  expect tab.is_visible("Vault 1") and tab.is_visible("7:00 am")
  tab.click("Next vault")
  tab.click("Leave")
  wait(5s)
  expect tab.is_visible("Vault 2") and tab.is_visible("6:00 am") and tab.is_visible("Begin")
}

test "Back and Forward ask before they end a day, and staying keeps its pages" {
  tab = open_vault("/?vault=2")
  tab.click("Previous vault")
  tab.click("Next vault")
  tab.back()
  begin_by_keys(tab)
  wait(2.05s)
  if each(false, true) { tab.click("Pause") }

  is_back = each(true, false)
  if is_back { tab.back() } else { tab.forward() }
  expect tab.address() == "/?vault=1" and tab.is_visible("20 of 224 pages")
  expect tab.browser_messages() == ["Leave before dusk? Today's books won't be counted."]

  tab.set_allowed(:dialogs, true)
  if is_back { tab.back() } else { tab.forward() }
  expect tab.is_visible("Vault 2") and tab.is_visible("Begin")
}

test "staying at Back's question leaves the day paused" {
  tab = open_vault()
  for label in ["Next vault", "Previous vault"] { tab.click(label) }
  begin_by_keys(tab)
  wait(2.55s)
  expect tab.is_visible("6:10 am") and tab.is_visible("25 of 224 pages")
  cards = tab.texts(css(".desks li"))
  tab.back()
  expect tab.is_visible("Resume")
  wait(4s)
  expect tab.is_visible("6:10 am") and tab.texts(css(".desks li")) == cards
}

test "a reload asks first during the day, but not at dawn" {
  tab = open_vault()
  tab.reload()
  expect tab.browser_messages().is_empty()
  tab.click("Begin")
  if each(false, true) { tab.click("Pause") }
  tab.reload()
  expect tab.browser_messages() == ["Leave site?"]
}

test "a day's tally leaves another vault's best as it was" {
  set_time_limit(3m)
  tab = open_vault()
  tab.store(:local, "records", `[{"vault":2,"books":7}]`)
  begin_dark_day(tab)
  wait(181s)
  expect tab.is_visible("Best: 0 books")
  tab.click("Next vault")
  expect tab.is_visible("Best: 7 books")
}

test "the last vault has no next one" {
  tab = open_vault("/?vault=4294967294")
  tab.click("Next vault")
  expect tab.is_visible("Vault 4294967295") and tab.is_disabled("Next vault")
  tab.click("Previous vault")
  expect tab.is_visible("Vault 4294967294") and tab.is_enabled("Next vault")
}
