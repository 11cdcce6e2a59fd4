import test_tabs { BrowserTab, css }
import ./helpers { open_vault, play_short_monday }

with test_tabs

fn bests(tab: BrowserTab) -> List<Text> { tab.texts(css(".vaults small")) }

test "a best of 99 books counts as none, and the next day's tally replaces it" {
  set_time_limit(3m)
  (tab, second_vault) = (open_vault(), open_vault("/?vault=2"))
  tab.store(:local, "records", `[{"vault":1,"books":99},{"vault":2,"books":7}]`)
  tab.store(:local, "week-records", `[{"vault":1,"outcome":{"short":99}}]`)
  second_vault.reload()
  expect bests(tab) == ["No tally yet"] and bests(second_vault) == ["Best: 7 books"]
  play_short_monday(tab)
  expect bests(tab) == ["Best: 1 book"] and bests(second_vault) == ["Best: 7 books"]
}
