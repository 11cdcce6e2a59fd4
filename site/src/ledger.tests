import test_tabs { css, wait }
import ./helpers {
  after_short_monday, card, drag, first_mirror, light_both, open_saved, open_vault, queue, rack,
  touch_up,
}
import ./rules/weeks { SavedWeek }

with test_tabs

test "each card names its alcove's reader, book and need" {
  tab = open_vault()
  expect card(tab, 0) == ["Wim", "A History of Moths", "0 of 224 pages", "Needs 15 candles"]
  expect card(tab, 1) == ["Quill", "Small Volcanoes", "0 of 220 pages", "Needs 15 candles"]
  expect card(tab, 2) == ["Empty"]
  expect tab.is_visible("0 of 18 books finished") and tab.count(css(".spine")) == 0
}

test "Monday's dawn and the help give the week's goal" {
  tab = open_vault()
  expect tab.is_visible("Monday · 0 of 36 this week")
  expect tab.is_visible("One sunbeam, Monday to Friday. Finish all 36 books as soon as you can.")
  tab.click("How to play")
  expect tab.has_text(css("dialog"), "Monday to Friday to get 36 books finished")
}

test "a card counts its alcove's readers, and names the next until they set out" {
  tab = open_vault()
  expect queue(tab, 0) == ["6 to go", "Next: Hugo, 15 candles"]
  expect queue(tab, 4) == ["6 to go", "Next: Pim, 20 candles"]
  tab.click("Begin")
  wait(9s)
  expect card(tab, 4)[0] == "Pim" and queue(tab, 4) == ["6 to go", "Next: Sanne, 20 candles"]
}

test "Tuesday's ledger fits a phone, and no line of a card covers another" {
  set_time_limit(2m)
  tab = open_saved(after_short_monday())
  for (width, height) in [(320, 600), (390, 800), (844, 390)] {
    tab.resize(width, height)
    expect not tab.overflows_horizontally(css("html"))
    picture = tab.bounding_box(css("#vault"))
    expect picture.y + picture.height <= F64(height) and picture.width >= 300.0
    lines = tab.bounding_boxes(css(".desks li > *"))
    expect lines.size == 36
    for i, line in lines { expect not lines[..i].any(other => other.overlaps(line)) }
  }
}

test "the day's bar marks each cloudy hour in its place" {
  set_time_limit(2m)
  expect open_vault().count(css(".cloudy-hour")) == 0
  tab = open_saved(SavedWeek { ..after_short_monday(), days_played: 4 })
  expect tab.is_visible("Forecast: 4 cloudy hours, at 8 am, 9 am, 11 am and 3 pm.")
  bar = tab.bounding_box(css("progress"))
  hours = tab.bounding_boxes(css(".cloudy-hour")).map(mark => {
    [mark.x, mark.x + mark.width].map(x => (6.0 + 12.0 * (x - bar.x) / bar.width).round_to(1))
  })

  expect hours == [[8.0, 9.0], [9.0, 10.0], [11.0, 12.0], [15.0, 16.0]]
  expect tab.name_of(css(".cloudy-hour:last-child")) == "Cloudy from 3:00 pm"
}

test "pages turn ten a second, and are kept when the light goes" {
  tab = open_vault()
  light_both(tab)
  wait(5.05s)
  expect card(tab, 0)[2] == "50 of 224 pages"
  drag(tab, first_mirror, rack)
  wait(5s)
  expect card(tab, 0)[2..] == ["50 of 224 pages", "Needs 15 candles"]
  expect tab.attribute(css(".is-dark .read"), "stroke-dasharray") == "50 224"

  // Quill has half of the sun's 72 candles.
  expect card(tab, 1)[2..] == ["100 of 220 pages", "Reading by 36 candles"]
}

test "pages outlast the keys and every kind of pause, and none turn in one" {
  set_time_limit(2m)
  tab = open_vault()
  light_both(tab)
  wait(2.05s)
  interruption = each("button", "key", "help", "hidden tab", "question")
  match interruption {
    "button" => tab.click("Pause")
    "key" => tab.press("p")
    "help" => {
      tab.click("How to play")
      tab.click("Back to the vault")
    }
    "hidden tab" => {
      tab.hide()
      tab.show()
    }
    else => {
      tab.click("Next vault")
      tab.click("Stay")
    }
  }

  rays = tab.attribute(css(":nth-child(2 of .rays)"), "d")
  wait(5s)
  expect tab.attribute(css(":nth-child(2 of .rays)"), "d") == rays
  tab.click("Carry on")
  for key in ["1", "left", "a", "x", "5", "x"] { tab.press(key) }
  wait(2s)
  expect card(tab, 0)[2..] == ["20 of 224 pages", "Needs 15 candles"]
  expect card(tab, 1)[2..] == ["20 of 220 pages", "Needs 15 candles"]
}

test "a finished book is announced and shelved, once" {
  set_time_limit(2m)
  tab = open_vault()
  light_both(tab)
  wait(11s)
  touch_up(tab)
  wait(11.2s)
  expect tab.is_visible("1 of 18 books finished")
  expect tab.count(css(".toast")) == 1
    and tab.has_text(css(".toast"), "Quill finished Small Volcanoes.")
  wait(10s)
  expect tab.is_visible("2 of 18 books finished") and tab.count(css(".gap")) == 16
  expect tab.attribute(css(".spine:nth-child(2)"), "title") == "A History of Moths"
}

test "muting is remembered" {
  tab = open_vault()
  tab.click("Mute")
  tab.reload()
  expect tab.is_visible("Unmute")
}
