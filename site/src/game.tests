import test_tabs { BrowserTab, css, wait }
import ./helpers {
  after_short_monday, begin_and_pause, bests, card, finish_two_books, first_mirror, light_both,
  one_book_to_go, open_saved, open_vault, play_dark_day, position, save, start_day_over,
}

with test_tabs

// The hour, the cards, and the place and angle of every glass.
fn day_shown(tab: BrowserTab) -> (List<Text>, List<Text?>) {
  glasses = List.filled_by(9, i => ":nth-child({i + 1} of .glass)")
  parts = glasses + glasses.map(glass => "{glass} .blade")
  (tab.texts(css(".hour, .desks li")), parts.map(part => tab.attribute(css(part), "transform")))
}

test "starting over asks first, and any answer but yes leaves the day paused as it was" {
  set_time_limit(2m)
  tab = open_vault()
  finish_two_books(tab)
  tab.click("Pause")
  before = day_shown(tab)

  for answer in ["Stay", "escape", "enter"] {
    tab.click("Start the day over")
    expect tab.texts(css("dialog :is(h2, p, button):not(.toast *)"))
      == ["Start the day over?", "Today's books won't be counted.", "Stay", "Start over"]
    tab.press("p")
    wait(10s)
    expect day_shown(tab) == before

    // The focus starts on "Stay", so a second press of Enter loses nothing either.
    if answer == "Stay" { tab.click(answer) } else { tab.press(answer) }
    wait(1s)
    expect tab.count(css("dialog")) == 0 and tab.is_visible("The sun stands still.")
    expect tab.is_visible("2 of 18 books finished") and day_shown(tab) == before
  }

  tab.click("Carry on")
  expect tab.is_visible("Pause")
}

test "saying yes brings back the dawn, and the day that was given up isn't counted" {
  set_time_limit(2m)
  tab = open_vault()
  dawn = day_shown(tab)
  finish_two_books(tab)
  tab.click("Pause")
  start_day_over(tab)
  expect tab.is_visible("6:00 am") and tab.is_visible("0 of 18 books finished")
  expect position(tab, ".hung") == first_mirror and tab.is_visible("No tally yet")
  expect day_shown(tab) == dawn
  tab.click("Begin")
  expect tab.is_visible("Pause")
}

test "while either question is open, no key resumes the day or moves a glass" {
  set_time_limit(2m)
  tab = open_vault()
  light_both(tab)
  tab.press("1")
  wait(2s)
  tab.click("Pause")
  before = day_shown(tab)

  tab.click(each("Start the day over", "Next vault"))
  for _ in 0..3 {
    for key in ["p", "left", "shift+a", "x", "2", "tab"] { tab.press(key) }
    wait(1s)
  }

  expect tab.count(css("dialog")) == 1 and day_shown(tab) == before
  tab.click("Stay")
  expect day_shown(tab) == before
}

test "Back asks its own question over this one, and the sun can run after either answer" {
  tab = open_vault("/?vault=2")
  tab.click("Previous vault")
  light_both(tab)
  wait(2s)
  tab.click("Pause")
  before = day_shown(tab)
  tab.click("Start the day over")

  is_leaving = each(false, true)
  tab.set_allowed(:dialogs, is_leaving)
  tab.back()
  if is_leaving {
    expect tab.is_visible("Vault 2")
    tab.click("Begin")
  } else {
    tab.click("Stay")
    expect day_shown(tab) == before
    tab.click("Carry on")
  }

  expect tab.is_visible("Pause")
}

test "starting the week over asks first, at dawn, in a pause and at dusk, and keeps the bests" {
  set_time_limit(3m)
  tab = open_saved(after_short_monday())
  tab.store(:local, "records", `[{"vault":1,"books":1}]`)
  tab.store(:local, "week-records", `[{"vault":1,"outcome":{"short":31}}]`)
  match each(Phase.dawn, Phase.paused, Phase.dusk) {
    :dawn => tab.press("1")
    :paused => for key in ["1", "p", "p"] { tab.press(key) }
    else => play_dark_day(tab)
  }

  before = (tab.screen(), tab.stored(:local, "weeks"))
  tab.click("Start the week over")
  expect tab.texts(css("dialog h2")) == ["Start the week over?"] and tab.is_focused("Stay")
  for key in ["p", "shift+a", "x"] { tab.press(key) }
  wait(5s)
  tab.click("Stay")
  wait(5s)
  expect (tab.screen(), tab.stored(:local, "weeks")) == before

  tab.click("Start the week over")
  tab.click("Start over")
  for _ in 0..2 {
    expect tab.is_visible("Monday · 0 of 36 this week") and card(tab, 0)[2] == "0 of 224 pages"
    expect bests(tab) == ["Best: 1 book", "Best week: 31 of 36"]
    expect tab.is_visible("Begin")
    tab.reload()
  }
}

fn expect_asked_about(tab: BrowserTab, week: Str) {
  expect tab.texts(css("dialog h2")) == ["Start the week over?"] and tab.is_focused("Stay")
  expect tab.has_text(css("dialog"), week)
}

test "the question names the saved week, and is asked again if that changes before a yes" {
  set_time_limit(3m)
  tab = open_saved(after_short_monday())
  begin_and_pause(tab)
  save(tab, one_book_to_go())
  thursday = tab.stored(:local, "weeks")
  tab.click("Start the week over")
  expect_asked_about(tab, "is at Thursday · 35 of 36 this week")
  tab.click("Stay")
  expect tab.stored(:local, "weeks") == thursday

  tab.click("Start the week over")
  play_dark_day(open_vault())
  friday = tab.stored(:local, "weeks")
  tab.click("Start over")
  expect_asked_about(tab, "has just changed, to Friday · 35 of 36 this week")
  expect tab.stored(:local, "weeks") == friday
  expect tab.texts(css(".week-count")) == ["Tuesday · 1 of 36 this week"]

  tab.click("Start over")
  for _ in 0..2 {
    expect tab.count(css("dialog")) == 0 and tab.is_visible("Monday · 0 of 36 this week")
    tab.reload()
  }
}

test "Monday has no week to start over, at dawn or in a pause" {
  tab = open_vault()
  expect not tab.is_visible("Start the week over")
  begin_and_pause(tab)
  expect tab.is_visible("Start the day over") and not tab.is_visible("Start the week over")
}

test "Back at dawn withdraws the question about the week, and the week stays" {
  tab = open_saved(after_short_monday())
  tab.click("Next vault")
  tab.click("Previous vault")
  tab.click("Start the week over")
  tab.back()
  expect tab.count(css("dialog")) == 0 and tab.is_visible("Vault 2")
  tab.forward()
  expect tab.is_visible("Tuesday · 1 of 36 this week")
  tab.click("Begin")
  expect tab.is_visible("Pause")
}

test "a pause's three buttons are inside the picture on a phone either way up" {
  set_time_limit(2m)
  tab = open_saved(after_short_monday())
  begin_and_pause(tab)
  for (width, height) in [(320, 600), (390, 800), (844, 390), (667, 375), (568, 320), (568, 260)] {
    tab.resize(width, height)
    buttons = tab.bounding_boxes(css(".notice button"))
    picture = tab.bounding_box(css("#vault"))
    expect buttons.size == 3
      and buttons.all(box => box.y + box.height <= picture.y + picture.height)
  }
}
