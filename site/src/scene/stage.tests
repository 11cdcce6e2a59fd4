import test_tabs { BrowserTab, css, wait }
import ../helpers {
  after_short_monday, begin_dark_day, drag, first_pane, lines_of, open_saved, open_vault, pane_hook,
  position, press_all, wims_globe,
}
import ../rules/geometry { point }
import ../rules/keeper { monday }
import ../rules/optics { Leg }

with test_tabs

fn opacity(tab: BrowserTab, selector: Str) -> Text {
  value = tab.attribute(css(selector), "stroke-opacity") else panic("it has no opacity")
  (value.to_float() else panic("not a number")).to_fixed(2)
}

test "a beam is drawn dimmer once it has been split" {
  tab = open_vault()
  drag(tab, first_pane, pane_hook)

  // These are 0.95 times the square roots of 6/9 and 3/9.
  expect opacity(tab, ":nth-child(1 of .rays)") == "0.78"
  expect opacity(tab, ":nth-child(2 of .rays)") == "0.55"
}

test "in the hour that Tuesday's forecast names, a cloud covers the sun and dims the beam" {
  set_time_limit(2m)
  tab = open_saved(after_short_monday())
  expect tab.is_visible("Forecast: 1 cloudy hour, at 10 am.")
  begin_dark_day(tab)
  wait(22.5s)
  for candles in [103, 116, 62, 129, 129, 125, 116, 103] {
    wait(15s)
    expect tab.is_visible("The sun gives {candles} candles")
    if candles == 62 {
      // This is 0.95 times 0.6 times the square root of 6.2/9.
      expect opacity(tab, ".rays") == "0.47" and position(tab, ".cloud") == position(tab, ".sun")
    } else {
      expect opacity(tab, ".rays") == "0.95" and tab.count(css(".cloud")) == 0
    }
  }
}

test "globes and people are drawn where they stop the light" {
  tab = open_vault()
  expect position(tab, ":nth-child(1 of .globe)") == wims_globe
  expect position(tab, ":nth-child(1 of .sitter)") == point(74.0, 382.0)
  expect tab.attribute(css(":nth-child(1 of .globe) .bulb"), "r") == "24"
  expect tab.attribute(css(":nth-child(2 of .sitter)"), "transform")
    == "translate(921.0 382.0) scale(-1 1)"

  // Pim sets out after 8 seconds, and is now halfway from the door at 690 to the seat at 58.
  tab.click("Begin")
  wait(12.5s)
  expect position(tab, ".walker") == point(374.0, 730.0)
}

test "a glass is drawn at the angle and the length at which it catches light" {
  tab = open_vault()
  for key in ["1", "shift+d"] { tab.press(key) }
  expect tab.attribute(css(".hung .blade"), "transform") == "rotate(131.30) scale(1)"
  expect tab.attribute(css(".hung .silver"), "d") == "M-42 0H42"
}

fn expect_drawn(tab: BrowserTab, legs: [Leg]) {
  var undrawn: List<Leg> = legs
  for path in 1..=tab.count(css(".rays")) {
    for (from, to) in lines_of(tab, ":nth-child({path} of .rays)") {
      at = undrawn.find_where(
        leg => leg.ray.from.distance_to(from) + leg.to().distance_to(to) < 0.15
      )
      undrawn.remove(at else panic("a ray is drawn that wasn't traced"))
    }
  }

  expect undrawn.is_empty()
}

test "every traced ray is drawn, however faint and whatever it ends on, and no others are" {
  tab = open_vault()
  press_all(tab, [("1", 1), ("x", 1), ("5", 1), ("up", 17), ("right", 3), ("6", 1)])

  // That sends the sun through two panes, to the floor that Pim crosses after 8 seconds.
  var day = monday(1)
  day.glasses[0].stow()
  day.glasses[4].hang(point(524.0, 184.0))
  day.glasses[5].hang(point(558.0, 320.0))
  expect_drawn(tab, day.legs())

  tab.click("Begin")
  wait(8.5s)
  for _ in 0..34 { day.advance(250) }
  expect day.legs().any(leg => leg.end == :body and leg.ray.light < 200)
  expect_drawn(tab, day.legs())
}
