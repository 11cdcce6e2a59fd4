import test_tabs { BrowserTab, css, wait }
import ../helpers { drag, first_pane, open_vault, position, wims_globe }
import ../rules/geometry { point }

with test_tabs

fn opacity(tab: BrowserTab, selector: Str) -> Text {
  value = tab.attribute(css(selector), "stroke-opacity") else panic("it has no opacity")
  (value.to_float() else panic("not a number")).to_fixed(2)
}

test "a beam is drawn dimmer once it has been split" {
  tab = open_vault()
  drag(tab, first_pane, point(522.0, 185.0))

  // These are 0.95 times the square roots of 6/9 and 3/9.
  expect opacity(tab, ":nth-child(1 of .rays)") == "0.78"
  expect opacity(tab, ":nth-child(2 of .rays)") == "0.55"
}

test "globes and people are drawn where they stop the light" {
  tab = open_vault()
  expect position(tab, ":nth-child(1 of .globe)") == wims_globe
  expect position(tab, ":nth-child(1 of .sitter)") == point(74.0, 382.0)

  // Pim sets out after 8 seconds, and is now halfway from the door at 690 to the seat at 58.
  tab.click("Begin")
  wait(12.5s)
  expect position(tab, ".walker") == point(374.0, 730.0)
}
