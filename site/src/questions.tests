// The questions that are asked in the middle of a day.
import test_tabs { BrowserTab, css, wait }
import ./helpers {
  finish_two_books, first_mirror, light_both, open_vault, position, start_day_over,
}

with test_tabs

// The hour, the cards, and the place and angle of every glass.
fn day_shown(tab: BrowserTab) -> (List<Text>, List<Text?>) {
  glasses = List.filled_by(9, i => ":nth-child({i + 1} of .glass)")
  parts = glasses + glasses.map(glass => "{glass} .blade")
  (tab.texts(css(".hour, .desks li")), parts.map(part => tab.attribute(css(part), "transform")))
}

test "starting over asks first, and any answer but yes leaves the day paused as it was" {
  set_time_limit(2m)
  tab = open_vault()
  finish_two_books(tab)
  tab.click("Pause")
  before = day_shown(tab)

  for answer in ["Stay", "escape", "enter"] {
    tab.click("Start the day over")
    expect tab.texts(css("dialog :is(h2, p, button):not(.toast *)"))
      == ["Start the day over?", "Today's books won't be counted.", "Stay", "Start over"]
    tab.press("p")
    wait(10s)
    expect day_shown(tab) == before

    // The focus starts on "Stay", so a second press of Enter loses nothing either.
    if answer == "Stay" { tab.click(answer) } else { tab.press(answer) }
    wait(1s)
    expect tab.count(css("dialog")) == 0 and tab.is_visible("The sun stands still.")
    expect tab.is_visible("2 of 18 books finished") and day_shown(tab) == before
  }

  tab.click("Carry on")
  expect tab.is_visible("Pause")
}

test "saying yes brings back the dawn, and the day that was given up isn't counted" {
  set_time_limit(2m)
  tab = open_vault()
  dawn = day_shown(tab)
  finish_two_books(tab)
  tab.click("Pause")
  start_day_over(tab)
  expect tab.is_visible("6:00 am") and tab.is_visible("0 of 18 books finished")
  expect position(tab, ".hung") == first_mirror and tab.is_visible("No tally yet")
  expect day_shown(tab) == dawn
  tab.click("Begin")
  expect tab.is_visible("Pause")
}

test "while either question is open, no key resumes the day or moves a glass" {
  set_time_limit(2m)
  tab = open_vault()
  light_both(tab)
  tab.press("1")
  wait(2s)
  tab.click("Pause")
  before = day_shown(tab)

  tab.click(each("Start the day over", "Next vault"))
  for _ in 0..3 {
    for key in ["p", "left", "shift+a", "x", "2", "tab"] { tab.press(key) }
    wait(1s)
  }

  expect tab.count(css("dialog")) == 1 and day_shown(tab) == before
  tab.click("Stay")
  expect day_shown(tab) == before
}

test "Back asks its own question over this one, and the sun can run after either answer" {
  tab = open_vault("/?vault=2")
  tab.click("Previous vault")
  light_both(tab)
  wait(2s)
  tab.click("Pause")
  before = day_shown(tab)
  tab.click("Start the day over")

  is_leaving = each(false, true)
  tab.set_allowed(:dialogs, is_leaving)
  tab.back()
  if is_leaving {
    expect tab.is_visible("Vault 2")
    tab.click("Begin")
  } else {
    tab.click("Stay")
    expect day_shown(tab) == before
    tab.click("Carry on")
  }

  expect tab.is_visible("Pause")
}
