import test_tabs { BrowserTab, css, wait }
import ../helpers {
  aim, card, dawn_beam, drag, first_mirror, first_pane, open_vault, pane_beam, pane_hook, position,
  quills_globe, rack, second_pane, wims_globe,
}
import ../rules/geometry { point }

with test_tabs

const middle_left_globe = point(172.0, 498.0)

test "an empty alcove's globe glows, with a caption, for as long as a beam is on it" {
  tab = open_vault()
  tab.resize(1366, 800)
  drag(tab, dawn_beam, middle_left_globe)
  expect position(tab, ".globe.glowing") == middle_left_globe and tab.count(css(".aura")) == 1
  expect tab.texts(css(".light-level"))[2..]
    == ["Empty, lit by 60 candles", "Empty", "Empty", "Empty"]
  expect tab.texts(css(".plaque"))[2..] == ["Empty, lit by 60 candles"]
  expect tab.count(css(".glowing :is(.need, .gauge, .read, .unread)")) == 0
  expect tab.count(css(".nook.is-vacant")) == 4 and tab.is_visible("Begin")

  drag(tab, first_pane, pane_hook)
  expect card(tab, 2) == ["Empty, lit by 30 candles"]

  drag(tab, first_mirror, rack)
  expect card(tab, 2) == ["Empty"] and tab.count(css(".glowing, .aura")) == 0
  expect tab.texts(css(".plaque")) == ["Needs 15 candles", "Needs 15 candles"]
}

test "a globe glows for a reader who is on the way, and no page turns until they sit" {
  set_time_limit(2m)
  tab = open_vault()
  tab.resize(1366, 800)
  tab.click("Begin")
  wait(17s)
  aim(tab, middle_left_globe)
  expect tab.is_visible("The sun gives 80 candles")
  expect position(tab, ".globe.glowing") == middle_left_globe
  expect tab.texts(css(".glowing text")) == ["10", "Will need 10, has 80 candles"]
  expect card(tab, 2)
    == ["Vesna", "The Salt Almanac", "0 of 220 pages", "Will need 10, has 80 candles"]
  expect card(tab, 4) == ["Pim", "Lost Weathers", "0 of 212 pages", "Needs 20 candles"]

  wait(7s)
  aim(tab, middle_left_globe)
  expect card(tab, 2)[2] == "0 of 220 pages" and tab.count(css(".globe.glowing")) == 1
  wait(1.5s)
  expect tab.count(css(".glowing")) == 0 and position(tab, ".globe.is-reading") == middle_left_globe
}

test "light on an empty alcove doesn't keep the day from beginning" {
  tab = open_vault()
  drag(tab, dawn_beam, wims_globe)
  drag(tab, first_pane, pane_hook)

  // A second pane, in the mirror's beam, sends half of Wim's light to the middle right globe.
  drag(tab, second_pane, point(380.0, 285.0))
  aim(tab, point(837.0, 498.0), nth: 3)
  expect card(tab, 3) == ["Empty, lit by 15 candles"] and tab.is_visible("Begin")
  drag(tab, pane_beam, quills_globe)
  expect card(tab, 3) == ["Empty, lit by 15 candles"] and tab.is_visible("Pause")
}

fn expect_legible(tab: BrowserTab, count: Int) {
  picture = tab.bounding_box(css("#vault"))
  boxes = tab.bounding_boxes(css("#vault text"))
  expect boxes.size == count
  for i, box in boxes {
    // A test can't ask for a font's size, but the box of 10-pixel type is 11 or 12 pixels high.
    expect box.height.round() >= 12.0
    expect picture.x <= box.x and box.x + box.width <= picture.x + picture.width
    expect picture.y <= box.y and box.y + box.height <= picture.y + picture.height
    expect not boxes[..i].any(other => other.overlaps(box))
  }
}

test "on a phone either way up, all text in the vault is large, whole and clear of other text" {
  set_time_limit(2m)
  tab = open_vault()
  (width, height) = each((390, 800), (844, 390))
  tab.resize(width, height)
  drag(tab, dawn_beam, middle_left_globe)
  expect tab.texts(css(".plaque")) == ["0/15", "0/15", "60 candles"]
  expect_legible(tab, 5)

  tab.click("Begin")
  wait(17s)
  aim(tab, middle_left_globe)
  expect tab.texts(css(".plaque")) == ["0/15", "0/15", "80/10", "0/20"]
  expect card(tab, 2)[3] == "Will need 10, has 80 candles"
  expect_legible(tab, 8)

  wait(28s)
  aim(tab, wims_globe)
  expect tab.count(css(".sitter")) == 6 and card(tab, 0)[3] == "Reading by 109 candles"
  expect tab.texts(css(".plaque")) == ["109/15", "0/15", "0/10", "0/20", "0/20", "0/10"]
  expect_legible(tab, 12)
}

test "on a laptop, the vault keeps its words, at their small size" {
  tab = open_vault()
  tab.resize(1366, 800)
  expect tab.texts(css("#vault text")) == [
    "15",
    "Needs 15 candles",
    "15",
    "Needs 15 candles",
    "Mirrors turn the beam",
    "Panes split it in two",
  ]

  // The picture is 948 pixels wide, so these are set at 19, 14 and 11 pixels.
  for (selector, low, high) in [
    (".need", 20.5, 23.5), (".words", 15.5, 17.5), (".caption", 11.5, 14.5),
  ] {
    expect tab.bounding_boxes(css(selector)).all(box => low < box.height < high)
  }
}
