// The game's first steps, as a newcomer takes them.
import test_tabs { BrowserTab, css, wait }
import ./helpers {
  after_short_monday, card, drag, first_mirror, first_pane, lines_of, open_saved, open_vault,
  pane_beam, pane_hook, quills_globe, rack,
}

with test_tabs

test "at dawn, ten rays come down the shaft, and a mirror throws them on the left wall" {
  tab = open_vault()
  expect tab.count(css(".mirror")) == 4 and tab.count(css(".pane")) == 5
  expect tab.count(css(".hung")) == 1
  lines = lines_of(tab, ".rays")
  expect lines.size == 20
  for i in 0..20 by 2 {
    ((top, bounce), (start, end)) = (lines[i], lines[i + 1])
    expect top.y == 96.0 and 474.0 < top.x < 526.0
    expect bounce == start and end.x < 215.0
  }
}

test "the README's three steps light Wim, and he finishes his book" {
  set_time_limit(2m)
  tab = open_vault()
  for key in ["1", "shift+a"] { tab.press(key) }
  expect card(tab, 0) == ["Wim", "A History of Moths", "0 of 224 pages", "Reading by 60 candles"]
  tab.press("p")
  wait(23s)
  expect tab.has_text(css(".toast"), "Wim finished A History of Moths.")
}

test "two readers are seated at dawn, and a third walks in" {
  set_time_limit(2m)
  tab = open_vault()
  expect tab.texts(css(".plaque")) == ["Needs 15 candles", "Needs 15 candles"]
  tab.click("Begin")
  wait(10s)
  expect tab.count(css(".sitter")) == 2 and tab.count(css(".walker")) == 1
  expect tab.texts(css(".need")) == ["15", "15", "20"]
  expect tab.texts(css(".plaque"))[2] == "Will need 20 candles"
  wait(8s)
  expect tab.count(css(".sitter")) == 3
}

test "one ray of ten is too little to read by" {
  set_time_limit(2m)
  tab = open_vault()
  tab.click("Begin")

  // By now the untended beam has drifted down to graze the first globe, and the sun gives 94.
  wait(29s)
  expect tab.texts(css(".plaque"))[0] == "Only 9 of 15 candles"
  expect tab.attribute(css(".is-dim .gauge"), "stroke-dasharray") == "60 100"
  expect tab.attribute(css(".is-dim .read"), "stroke-dasharray") == "0 224"
}

fn follow_hint(tab: BrowserTab) {
  (from, to) = lines_of(tab, ".trail")[0]
  drag(tab, from, to)
}

test "doing what the tips say begins the day" {
  tab = open_vault()
  expect tab.is_visible("Wim is waiting in the dark. Drag the beam onto the globe.")
  follow_hint(tab)
  expect tab.is_visible("Quill needs light too. Drag a pane into the sunbeam to split it.")
  follow_hint(tab)
  expect tab.is_visible("Drag the pane's beam to Quill. The day begins when both can read.")
  follow_hint(tab)
  expect tab.count(css(".notice")) == 0 and tab.is_visible("Pause")
  expect tab.is_visible("Nobody is waiting. Watch for beams that slip.")
}

test "a keeper who lights someone with the pane first is told to aim the mirror" {
  tab = open_vault()
  drag(tab, first_pane, pane_hook)
  drag(tab, pane_beam, quills_globe)
  expect tab.is_visible("Drag the mirror's beam to Wim. The day begins when both can read.")
  follow_hint(tab)
  expect tab.is_visible("Pause")
}

test "a keeper who puts away the only mirror is told what's wrong" {
  tab = open_vault()
  drag(tab, first_mirror, rack)
  expect tab.is_visible("Drag a mirror into the sunbeam, under the shaft.")
  tab.click("Begin")
  expect tab.is_visible("The sunbeam is missing your glass. Drag a mirror back into it.")
}

test "random clicks and keys break nothing" {
  set_time_limit(2m)
  open_vault().run_random_steps(80)
}

test "random clicks and keys break nothing in midweek" {
  set_time_limit(2m)
  open_saved(after_short_monday()).run_random_steps(80)
}
