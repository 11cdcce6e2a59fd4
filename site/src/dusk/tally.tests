import test_tabs { BrowserTab, css, wait }
import ../helpers {
  begin_with_wims_alcove, bests, drag, first_mirror, light_both, one_book_to_go, open_saved,
  open_vault, play_short_monday, rack, start_day_over,
}

with test_tabs

expect [0, 3, 4, 17, 18].map(books => "{rank(books == 18, books)}")
  == ["Friend of the moths", "Candle stub", "Lamplighter", "Bringer of noon", "A second sun"]

expect [6, 7, 10, 11, 14, 15].map(books => "{rank(false, books)}") == [
  "Lamplighter",
  "Keeper of mirrors",
  "Keeper of mirrors",
  "Master of the shaft",
  "Master of the shaft",
  "Bringer of noon",
]

test "the tally lists a finished book and a begun one, and the next morning clears it" {
  set_time_limit(3m)
  tab = open_vault()
  play_short_monday(tab)

  expect tab.is_focused(css("h2", text: "1 of 18 books finished"))
  expect tab.is_visible("Candle stub · 442 pages read")
  expect tab.texts(css("td"))
    == ["Small Volcanoes", "220", "7:25 am", "A History of Moths", "222 of 224", "Not yet"]
  expect tab.count(css(".book")) == 1 and tab.count(css(":nth-child(2 of .harvest) .book")) == 1

  // The globes had 22 seconds at 73 candles, in a day of 180 seconds at 105.
  expect tab.texts(css(".shares .globes")) == ["9% on the globes"]
  expect tab.attribute(css(".bar .globes"), "style") == "width: 9%;"

  expect bests(tab) == ["Best: 1 book"]
  expect tab.texts(css(".week :is(h3, dd)"))
    == ["Monday · 1 of 36 this week", "1", "–", "–", "–", "–"]
  expect not tab.is_visible("Play again")
    and tab.texts(css(".ledger .primary")) == ["On to Tuesday"]
  tab.click("On to Tuesday")
  expect tab.count(css("dialog")) == 0 and tab.is_visible("Begin")
  expect tab.is_visible("0 of 18 books finished") and tab.is_visible("222 of 224 pages")
  expect tab.is_visible("6:00 am") and tab.count(css(".hung")) == 1

  // A worse day doesn't replace the best, which outlasts a reload and belongs to this vault alone.
  drag(tab, first_mirror, rack)
  tab.click("Begin")
  wait(184s)
  expect tab.is_visible("On to Wednesday") and tab.is_visible("Friend of the moths · 0 pages read")
  expect tab.texts(css(".books td")) == ["A History of Moths", "222 of 224", "Not yet"]
  expect tab.is_visible("0% on the globes") and tab.count(css(".book")) == 0
  tab.reload()
  expect tab.is_visible("Best: 1 book") and tab.browser_messages().is_empty()
  tab.click("Next vault")
  expect tab.is_visible("No tally yet")
}

test "a day with no glass has an empty tally, and a picture that can be saved" {
  set_time_limit(3m)
  tab = open_vault()

  // Nothing is left of a day that was started over.
  light_both(tab)
  wait(10s)
  tab.click("Pause")
  start_day_over(tab)

  drag(tab, first_mirror, rack)
  tab.click("Begin")
  wait(181s)
  expect tab.is_visible("Friend of the moths · 0 pages read")
  expect tab.is_visible("Nobody turned a page today.") and tab.is_visible("0% on the globes")

  tab.click("Save picture")
  [file] = tab.downloads() else panic("there should be one download")
  expect file.name == "daylight-vault-1-monday.svg"
  expect file.text().contains(`xmlns="http://www.w3.org/2000/svg"`)
  expect file.text().split_text(`class="streak`).list().size - 1 == 450
}

test "dusk comes at once when the day's last reader finishes, and covers that day alone" {
  set_time_limit(2m)
  tab = open_saved(one_book_to_go())
  expect tab.is_visible("0 of 1 book finished") and tab.is_visible("Thursday · 35 of 36 this week")
  expect tab.count(css(".desks .is-vacant")) == 5 and tab.count(css(".gap")) == 1
  expect tab.texts(css(".desks small")) == ["1 to go"] + List<Text>.filled(5, "0 to go")
  begin_with_wims_alcove(tab)
  wait(750ms)
  expect tab.count(css("#print")) == 0
  wait(500ms)

  expect tab.is_visible("1 of 1 book finished") and tab.is_visible("A second sun · 200 pages read")
  expect tab.texts(css(".books td"))[1..] == ["204", "7:20 am"] and tab.count(css(".book")) == 1
  expect tab.texts(css(".shares li")).sum(share => share.cut('%').0.to_int() else 0) == 100
  tab.click("Save picture")
  [file] = tab.downloads() else panic("there should be one download")
  expect file.name == "daylight-vault-1-thursday.svg"
  expect file.text().contains("Where the light fell in vault 1 on Thursday · 1 book finished")
}
