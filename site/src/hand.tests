import test_tabs { BrowserTab, css, open_blank_tab, wait }
import ./helpers {
  dawn_beam, drag, first_mirror, first_pane, light_both, open_vault, pane_beam, pane_hook, point_to,
  position, quills_globe, wims_globe,
}

with test_tabs

test "dragging the beam onto a globe lights it, at any size of window" {
  tab = open_vault()
  width = each(1400, 390)
  tab.resize(width, 800)
  drag(tab, dawn_beam, wims_globe)
  expect tab.texts(css(".light-level"))[..2] == ["Reading by 60 candles", "Needs 15 candles"]
  captions: List<Text> = if width == 390 {
    ["60/15", "0/15"]
  } else {
    ["Reading by 60 candles", "Needs 15 candles"]
  }

  expect tab.texts(css(".plaque")) == captions
  expect position(tab, ".mark").distance_to(wims_globe) < 3.0
  expect position(tab, ".mirror.hung") == first_mirror and tab.is_visible("Begin")
}

test "a pane gives half to each of two readers, and then the day begins" {
  tab = open_vault()
  light_both(tab)
  expect tab.texts(css(".plaque")) == ["Reading by 30 candles", "Reading by 30 candles"]
  expect tab.is_visible("Pause")
}

// Lights both readers, but doesn't let go of the last drag.
fn hold_beam_on_quill(tab: BrowserTab) {
  drag(tab, dawn_beam, wims_globe)
  drag(tab, first_pane, pane_hook)
  point_to(tab, pane_beam)
  tab.pointer_down()
  point_to(tab, quills_globe)
}

test "the day doesn't begin until the drag that lights the second reader is let go" {
  tab = open_vault()
  hold_beam_on_quill(tab)
  wait(5s)
  expect tab.texts(css(".clock")) == ["6:00 am"]
  expect tab.is_visible("Both can read. Let go, and the day begins.")
  tab.pointer_up()
  expect tab.is_visible("Pause")
}

test "glass can be carried about the hall and back to the rack, but not into an alcove" {
  tab = open_vault()
  drag(tab, first_pane, point(400.0, 500.0))
  expect position(tab, ".pane.hung").distance_to(point(400.0, 500.0)) < 2.0
  drag(tab, point(400.0, 500.0), point(100.0, 500.0))
  expect position(tab, ".pane.hung").x == 212.0
  drag(tab, point(212.0, 500.0), point(300.0, 780.0))
  expect tab.count(css(".pane.hung")) == 0
}

test "a drag from empty air, or a move with nothing held, changes nothing" {
  tab = open_vault()
  before = tab.attribute(css(".rays"), "d")
  drag(tab, point(400.0, 600.0), wims_globe)
  point_to(tab, dawn_beam)
  point_to(tab, wims_globe)
  expect tab.attribute(css(".rays"), "d") == before
}

test "glass can't be moved in a pause, which also ends a drag" {
  tab = open_vault()
  tab.click("Begin")
  point_to(tab, first_mirror)
  tab.pointer_down()
  tab.press_in("Pause", "enter")
  point_to(tab, point(400.0, 400.0))
  tab.press_in("Resume", "enter")
  point_to(tab, point(400.0, 450.0))
  tab.pointer_up()
  expect position(tab, ".mirror.hung") == first_mirror
}

test "the sun waits for the help, even if the drag that begins the day ends behind it" {
  tab = open_vault()
  hold_beam_on_quill(tab)
  tab.press("?")
  tab.pointer_up()
  wait(5s)
  tab.click("Back to the vault")
  expect tab.texts(css(".clock")) == ["6:00 am"] and tab.is_visible("Carry on")
}

test "a second finger doesn't disturb a drag, and a canceled touch ends it" {
  tab = open_blank_tab()
  tab.add_touch_screen()
  tab.visit("/")
  vault = css("#vault")
  tab.finger_down(vault, dawn_beam.x, dawn_beam.y)
  tab.finger_down(vault, first_pane.x, first_pane.y, finger: 2)
  tab.finger_move(vault, first_pane.x, first_pane.y - 200.0, finger: 2)
  tab.finger_up(finger: 2)
  tab.finger_move(vault, wims_globe.x, wims_globe.y)
  expect tab.texts(css(".plaque"))[0] == "Reading by 60 candles"
  expect tab.count(css(".hung")) == 1 and tab.count(css(".holding")) == 1
  tab.cancel_touch()
  expect tab.count(css(".holding")) == 0
}
