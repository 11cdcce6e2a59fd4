import test_tabs { css, wait }
import ./helpers { first_mirror, open_vault, position, press_all, start_day_over }

with test_tabs

test "the keys alone can light both readers, and so begin the day" {
  tab = open_vault()
  press_all(tab, [("1", 1), ("shift+a", 1)])
  expect tab.texts(css(".plaque")) == ["Reading by 60 candles", "Needs 15 candles"]
  press_all(tab, [("5", 1), ("up", 17), ("right", 3), ("shift+d", 18), ("d", 5)])
  expect position(tab, ".pane.hung") == point(524.0, 184.0)
  expect tab.texts(css(".plaque")) == ["Reading by 30 candles", "Reading by 30 candles"]
  expect tab.is_visible("Pause")
}

test "two panes that overlap still pass light to the mirror below" {
  tab = open_vault()
  press_all(tab, [("1", 1), ("shift+a", 1)])
  press_all(tab, [("5", 1), ("up", 17), ("right", 3), ("9", 1), ("left", 27), ("up", 16)])

  // A quarter of the sun's 60 goes straight through, and a sixteenth after a bounce between them.
  expect tab.texts(css(".plaque"))[0] == "Reading by 18 candles"
}

test "a glass that's put away stays away" {
  tab = open_vault()
  press_all(tab, [("1", 1), ("left", 1), ("down", 2)])
  expect position(tab, ".glass.active") == point(532.0, 278.0)
  press_all(tab, [("x", 2), ("up", 9), ("a", 1)])
  expect tab.count(css(".hung")) == 0 and tab.count(css(".glass.active")) == 0
}

test "the keys move nothing in a pause, and nothing is picked after starting over" {
  tab = open_vault()
  press_all(tab, [("1", 1), ("p", 2), ("left", 1), ("2", 1)])
  expect position(tab, ".hung") == first_mirror
  start_day_over(tab)
  tab.press("left")
  expect position(tab, ".hung") == first_mirror
}

test "the sun waits while the help is open, whatever is pressed" {
  tab = open_vault()
  press_all(tab, [("p", 1), ("?", 1), ("p", 1)])
  wait(20s)
  tab.click("Back to the vault")
  expect tab.is_visible("6:00 am") and tab.is_visible("The sun stands still.")
}

test "holding P down counts as one press" {
  tab = open_vault()
  tab.key_down("p")
  for _ in 0..3 { tab.key_repeat("p") }
  tab.key_up("p")
  expect tab.is_visible("Pause")
  tab.press("p")
  expect tab.is_visible("Resume")
}

test "the help lists the eleven commands in order" {
  tab = open_vault()
  tab.click("How to play")
  tab.click("Play by keyboard")
  expect tab.texts(css("details dt")) == [
    "Move it left", "Move it right", "Move it up", "Move it down", "Turn it left", "Turn it right",
    "Swing it left", "Swing it right", "Put it away", "Pause or go on", "Show this help",
  ]
}
