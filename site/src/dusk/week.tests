import test_tabs { BrowserTab, css, wait }
import ../helpers {
  after_short_monday, begin_with_wims_alcove, card, load, one_book_to_go, open_saved, play_dark_day,
  save,
}
import ../rules/weeks { SavedWeek }

with test_tabs

fn by_day(tab: BrowserTab) -> List<Text> { tab.texts(css(".week dd")) }

test "after four dark days the week ends on Friday, and playing again gives Monday" {
  set_time_limit(5m)
  tab = open_saved(after_short_monday())
  for i, day in ["Tuesday", "Wednesday", "Thursday", "Friday"] {
    if i > 0 {
      expect tab.is_visible("{Weekday.all[i].label} · 1 of 36 this week")
      expect by_day(tab) == ["1"] + List<Text>.filled(i, "0") + List<Text>.filled(4 - i, "–")
      expect tab.texts(css(".vaults small")) == ["Best: 0 books"]
      expect tab.is_visible("Start the week over")
      tab.click("On to {day}")
    }

    expect card(tab, 0)[2] == "222 of 224 pages"
    expect tab.has_text(css(".forecast"), "Forecast: {i + 1} cloudy hour")
    play_dark_day(tab)
  }

  expect tab.is_visible("1 of 36 books this week") and by_day(tab) == ["1", "0", "0", "0", "0"]
  expect tab.texts(css(".week dt")) == ["Mon", "Tue", "Wed", "Thu", "Fri"]
  expect tab.is_visible("Best week: 1 of 36") and not tab.is_visible("Start the week over")
  tab.click("Play again")
  expect tab.count(css("dialog")) == 0 and tab.is_visible("Monday · 0 of 36 this week")
  expect tab.is_visible("6:00 am") and card(tab, 0)[2] == "0 of 224 pages"
}

test "the 36th book ends the week, and neither a shorter week nor a later finish is better" {
  set_time_limit(5m)
  tab = open_saved(one_book_to_go())
  begin_with_wims_alcove(tab)
  wait(2s)
  expect tab.is_visible("All 36 books, by Thursday 7:20 am")
  expect by_day(tab) == ["15", "15", "5", "1", "–"] and tab.is_visible("Play again")
  expect tab.is_visible("Best week: Thursday 7:20 am")
  tab.reload()
  expect tab.is_visible("Monday · 0 of 36 this week")

  // On these Fridays, Oren has 75 pages left.
  var friday = SavedWeek { ..one_book_to_go(), days_played: 4 }
  friday.bookmarks[30] = :unfinished(12_900)
  load(tab, friday)
  play_dark_day(tab)
  expect tab.is_visible("35 of 36 books this week")
  load(tab, friday)
  for key in ["1", "shift+a", "p"] { tab.press(key) }
  wait(8s)
  expect tab.is_visible("All 36 books, by Friday 6:30 am")
  expect tab.is_visible("Best week: Thursday 7:20 am")
  tab.click("Next vault")
  expect tab.texts(css(".vaults small")) == ["No tally yet"]
}

test "at a week's end, the button doesn't undo a week that another tab has begun since" {
  set_time_limit(3m)
  tab = open_saved(SavedWeek { ..after_short_monday(), days_played: 4 })
  play_dark_day(tab)
  expect tab.is_visible("Play again")
  save(tab, after_short_monday())
  expect tab.is_visible("1 of 36 books this week") and not tab.is_visible("Play again")
  tab.click("On to Tuesday")
  expect tab.is_visible("Tuesday · 1 of 36 this week")
}
