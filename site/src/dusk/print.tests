import test_tabs { css, wait }
import ../helpers { lines_of, open_vault }

with test_tabs

test "dusk shows the paths that the light took, hour by hour" {
  set_time_limit(3m)
  tab = open_vault()
  dawn_ray = lines_of(tab, ".rays")[0]
  tab.click("Begin")
  wait(179s)
  expect tab.count(css("#print")) == 0
  wait(2s)
  expect tab.count(css("#print")) == 1 and tab.count(css("#vault")) == 0

  // With no pane, each of the 450 rays that were kept lands just once.
  expect tab.count(css(".exposure circle")) == 450
  (from, to) = lines_of(tab, ":nth-child(1 of .exposure) > :first-child")[0]
  expect from.distance_to(dawn_ray.0) < 1.0 and to.distance_to(dawn_ray.1) < 1.0

  // At five o'clock the beam leans 15 degrees to the left.
  (top, bottom) = lines_of(tab, ":nth-child(12 of .exposure) > :first-child")[0]
  expect (bottom - top).degrees().round() == 105.0
}
