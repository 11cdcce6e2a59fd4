// The "Start the week over" button, and its question.
import test_tabs { BrowserTab, css, wait }
import ./helpers {
  Elsewhere, after_short_monday, begin_and_pause, bests, card, morning_after, one_book_to_go,
  open_saved, open_vault, play_dark_day, save, start_day_over, stored_text,
}
import ./game { Phase }

with test_tabs

test "starting the week over asks first, at dawn, in a pause and at dusk, and keeps the bests" {
  set_time_limit(3m)
  tab = open_saved(after_short_monday())
  tab.store(:local, "records", `[{"vault":1,"books":1}]`)
  tab.store(:local, "week-records", `[{"vault":1,"outcome":{"short":31}}]`)
  match each(Phase.dawn, Phase.paused, Phase.dusk) {
    :dawn => tab.press("1")
    :paused => for key in ["1", "p", "p"] { tab.press(key) }
    else => play_dark_day(tab)
  }

  before = (tab.screen(), tab.stored(:local, "weeks"))
  tab.click("Start the week over")
  expect tab.texts(css("dialog h2")) == ["Start the week over?"] and tab.is_focused("Stay")
  for key in ["p", "shift+a", "x"] { tab.press(key) }
  wait(5s)
  tab.click("Stay")
  wait(5s)
  expect (tab.screen(), tab.stored(:local, "weeks")) == before

  tab.click("Start the week over")
  tab.click("Start over")
  for _ in 0..2 {
    expect tab.is_visible("Monday · 0 of 36 this week") and card(tab, 0)[2] == "0 of 224 pages"
    expect bests(tab) == ["Best: 1 book", "Best week: 31 of 36"]
    expect tab.is_visible("Begin")
    tab.reload()
  }
}

fn expect_asked_about(tab: BrowserTab, week: Str) {
  expect tab.texts(css("dialog h2")) == ["Start the week over?"] and tab.is_focused("Stay")
  expect tab.has_text(css("dialog"), week)
}

test "the question names the saved week, and is asked again if that changes before a yes" {
  set_time_limit(3m)
  tab = open_saved(after_short_monday())
  begin_and_pause(tab)
  save(tab, one_book_to_go())
  thursday = tab.stored(:local, "weeks")
  tab.click("Start the week over")
  expect_asked_about(tab, "is at Thursday · 35 of 36 this week")
  tab.click("Stay")
  expect tab.stored(:local, "weeks") == thursday

  tab.click("Start the week over")
  play_dark_day(open_vault())
  friday = tab.stored(:local, "weeks")
  tab.click("Start over")
  expect_asked_about(tab, "has just changed, to Friday · 35 of 36 this week")
  expect tab.stored(:local, "weeks") == friday
  expect tab.texts(css(".week-count")) == ["Tuesday · 1 of 36 this week"]

  tab.click("Start over")
  for _ in 0..2 {
    expect tab.count(css("dialog")) == 0 and tab.is_visible("Monday · 0 of 36 this week")
    tab.reload()
  }
}

test "whatever is saved before or behind the question, a yes throws away only the week it names" {
  set_time_limit(3m)
  tab = open_vault()
  (is_paused, is_heard) = (each(false, true), each(false, true))
  for before in Elsewhere.all {
    for behind in Elsewhere.all {
      tab.store(:local, "weeks", stored_text(:tuesday))
      if is_paused { begin_and_pause(tab) }

      // A dawn that heard of this could go back to Monday, which has no such button.
      tab.store(:local, "weeks", stored_text(before), is_heard: is_heard and is_paused)
      tab.click("Start the week over")
      expect tab.has_text(css("dialog"), morning_after(before))

      tab.store(:local, "weeks", stored_text(behind), is_heard: is_heard)
      tab.click("Start over")
      has_changed = morning_after(behind) != morning_after(before)
      if has_changed {
        expect tab.has_text(css("dialog"), morning_after(behind))
        tab.click("Stay")
        if is_paused { start_day_over(tab) }
      }

      expect tab.count(css("dialog")) == 0 and tab.is_visible("Begin")
      expect tab.is_visible(morning_after(if has_changed { behind } else { :nothing }))
    }
  }
}

test "Monday has no week to start over, at dawn or in a pause" {
  tab = open_vault()
  expect not tab.is_visible("Start the week over")
  begin_and_pause(tab)
  expect tab.is_visible("Start the day over") and not tab.is_visible("Start the week over")
}

test "Back at dawn withdraws the question about the week, and the week stays" {
  tab = open_saved(after_short_monday())
  tab.click("Next vault")
  tab.click("Previous vault")
  tab.click("Start the week over")
  tab.back()
  expect tab.count(css("dialog")) == 0 and tab.is_visible("Vault 2")
  tab.forward()
  expect tab.is_visible("Tuesday · 1 of 36 this week")
  tab.click("Begin")
  expect tab.is_visible("Pause")
}
