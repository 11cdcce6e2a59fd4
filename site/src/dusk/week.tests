import test_tabs { BrowserTab, css, wait }
import ../helpers {
  after_short_monday, begin_by_keys, begin_with_wims_alcove, bests, card, drag, first_mirror,
  last_friday, light_at_evening, load, one_book_to_go, open_saved, play_dark_day, rack, save,
}
import ../rules/weeks { SavedWeek }

with test_tabs

fn by_day(tab: BrowserTab) -> List<Text> { tab.texts(css(".week dd")) }

test "after four dark days the week ends on Friday, and playing again gives Monday" {
  set_time_limit(5m)
  tab = open_saved(after_short_monday())
  for i, day in ["Tuesday", "Wednesday", "Thursday", "Friday"] {
    if i > 0 {
      expect tab.is_visible("{Weekday.all[i].label} · 1 of 36 this week")
      expect by_day(tab) == ["1"] + List<Text>.filled(i, "0") + List<Text>.filled(4 - i, "–")
      expect bests(tab) == ["Best: 0 books"]
      expect tab.is_visible("Start the week over")
      tab.click("On to {day}")
    }

    expect card(tab, 0)[2] == "222 of 224 pages"
    expect tab.has_text(css(".forecast"), "Forecast: {i + 1} cloudy hour")
    play_dark_day(tab)
  }

  expect tab.is_visible("1 of 36 books this week") and by_day(tab) == ["1", "0", "0", "0", "0"]
  expect tab.texts(css(".week dt")) == ["Mon", "Tue", "Wed", "Thu", "Fri"]
  expect tab.is_visible("Best week: 1 of 36") and not tab.is_visible("Start the week over")
  tab.click("Play again")
  expect tab.count(css("dialog")) == 0 and tab.is_visible("Monday · 0 of 36 this week")
  expect tab.is_visible("6:00 am") and card(tab, 0)[2] == "0 of 224 pages"
}

test "the 36th book ends the week, and neither a shorter week nor a later finish is better" {
  set_time_limit(5m)
  tab = open_saved(one_book_to_go())
  begin_with_wims_alcove(tab)
  wait(2s)
  expect tab.is_visible("All 36 books, by Thursday 7:20 am")
  expect by_day(tab) == ["15", "15", "5", "1", "–"] and tab.is_visible("Play again")
  expect tab.is_visible("Best week: Thursday 7:20 am")
  tab.reload()
  expect tab.is_visible("Monday · 0 of 36 this week")

  // On these Fridays, Oren has 75 pages left.
  friday = last_friday(129)
  load(tab, friday)
  play_dark_day(tab)
  expect tab.is_visible("35 of 36 books this week")
  load(tab, friday)
  begin_by_keys(tab)
  wait(8s)
  expect tab.is_visible("All 36 books, by Friday 6:30 am")
  expect tab.is_visible("Best week: Thursday 7:20 am")
  tab.click("Next vault")
  expect bests(tab) == ["No tally yet"]
}

test "at a week's end, the button doesn't undo a week that another tab has begun since" {
  set_time_limit(3m)
  tab = open_saved(SavedWeek { ..after_short_monday(), days_played: 4 })
  play_dark_day(tab)
  expect tab.is_visible("Play again")
  save(tab, after_short_monday())
  expect tab.is_visible("1 of 36 books this week") and not tab.is_visible("Play again")
  tab.click("On to Tuesday")
  expect tab.is_visible("Tuesday · 1 of 36 this week")
}

fn expect_first_and_largest(tab: BrowserTab, result: Str, count: Str) {
  expect tab.texts(css(".ledger :is(h2, h3)"))[..2] == [result, count]
  expect tab.is_focused(css("h2", text: result))
  for (width, height) in [(1366, 800), (390, 800)] {
    tab.resize(width, height)
    headline = tab.bounding_box(css("h2", text: result))
    expect headline.y == tab.bounding_box(css(".ledger")).y
    expect headline.y + headline.height <= tab.bounding_box(css("h3", text: count)).y < F64(height)
    expect not tab.overflows_horizontally(css("html"))

    // A test can't ask for a font's size. The result has one or two lines, each 40 pixels high.
    expect [40.0, 81.0].has(headline.height.round())
    expect tab.bounding_boxes(css(".ledger :is(h3, .rank, dd)")).all(box => box.height < 30.0)
  }
}

test "the 36th book can be finished at Friday's closing time, and the result is first and largest" {
  set_time_limit(5m)
  tab = open_saved(last_friday(182))
  drag(tab, first_mirror, rack)
  tab.click("Begin")
  wait(179s)
  tab.set_frame_rate(10)
  light_at_evening(tab)
  wait(1s)
  expect card(tab, 0)[2] == "192 of 204 pages"
  wait(1100ms)
  expect tab.is_visible("Closing time. Oren is on the last pages.")
  wait(100ms)
  expect tab.is_visible("A second sun · 22 pages read")
  expect tab.is_visible("Best week: Friday 6:00 pm") and by_day(tab) == ["15", "15", "5", "0", "1"]
  expect_first_and_largest(tab, "All 36 books, by Friday 6:00 pm", "1 of 1 book finished")
}

test "the result of a week that fell short is first and largest too" {
  set_time_limit(5m)
  tab = open_saved(last_friday(0))
  play_dark_day(tab)
  expect_first_and_largest(tab, "35 of 36 books this week", "0 of 1 book finished")
}
