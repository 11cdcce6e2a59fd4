import test_tabs { css, wait }
import ./helpers { open_vault }

with test_tabs

test "the sun waits until the day is begun, and stands still in a pause" {
  tab = open_vault()
  wait(20s)
  expect tab.texts(css(".hour p")) == ["6:00 am", "The sun gives 60 candles"]
  tab.click("Begin")
  wait(30.4s)
  tab.click("Pause")
  wait(20s)
  expect tab.texts(css(".hour p")) == ["8:00 am", "The sun gives 95 candles"]
  tab.click("Resume")
  wait(15.4s)
  expect tab.texts(css(".clock")) == ["9:00 am"]
}

test "no daylight is lost while the tab is hidden" {
  tab = open_vault()
  tab.click("Begin")
  wait(500ms)
  tab.hide()
  wait(10m)
  tab.show()
  wait(500ms)
  expect tab.texts(css(".clock")) == ["6:00 am"] and tab.is_visible("Resume")
}

test "a browser that stalls loses only a quarter of a second of daylight to each frame" {
  tab = open_vault()
  tab.set_frame_rate(1)
  tab.click("Begin")
  wait(20s)
  expect tab.texts(css(".clock")) == ["6:20 am"]
}
