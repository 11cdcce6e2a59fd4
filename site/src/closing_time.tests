// Closing time on vault 1's Monday, as the page shows it.
import test_tabs { BrowserTab, css, wait }
import ./helpers {
  card, drag, first_mirror, light_at_evening, light_both, open_vault, pane_hook, queue, rack,
  touch_up,
}
import ./rules/geometry { point }

with test_tabs

const waiting_for_wim = "Closing time. Wim is on the last pages."

// Plays until a second before 6 pm, and leaves Wim and Quill lit so that they'll have these pages
// by then. From there, each frame is a page.
fn open_before_six(wim: Int, quill: Int = 0) -> BrowserTab {
  tab = open_vault()
  tab.set_frame_rate(10)
  light_both(tab)
  for page in 0..210 {
    if page == 110 { touch_up(tab) }
    if page == wim - 10 { drag(tab, first_mirror, rack) }
    if page == max(quill - 10, 0) { drag(tab, pane_hook, rack) }
    wait(100ms)
  }

  tab.set_frame_rate(4)
  wait(158s)
  tab.set_frame_rate(10)
  light_at_evening(tab, is_quill_lit: quill > 0)
  tab
}

fn open_at_six(wim: Int, quill: Int = 0) -> BrowserTab {
  tab = open_before_six(wim, quill)
  wait(900ms)
  expect tab.texts(css(".clock")) == ["5:55 pm"] and not tab.has_text(css(".advice"), "Closing")
  wait(100ms)
  tab
}

fn is_dusk(tab: BrowserTab) -> Bool { tab.count(css("#print")) == 1 }

fn expect_dusk_in(tab: BrowserTab, time: Duration) {
  wait(time - 100ms)
  expect tab.texts(css(".clock")) == ["6:00 pm"] and not is_dusk(tab)
  wait(100ms)
  expect is_dusk(tab)
}

test "dusk waits for Wim's last 14 pages, and his book counts for the day, the best and the week" {
  set_time_limit(5m)
  tab = open_at_six(210)
  expect tab.texts(css(".clock, .advice")) == ["6:00 pm", waiting_for_wim]
  expect card(tab, 0)[2] == "210 of 224 pages" and tab.stored(:local, "weeks") is none
  expect_dusk_in(tab, 1400ms)
  expect tab.is_visible("1 of 18 books finished") and tab.is_visible("Candle stub · 224 pages read")
  expect tab.texts(css(".books td")) == ["A History of Moths", "224", "6:00 pm"]
  expect tab.is_visible("Best: 1 book")

  tab.click("On to Tuesday")
  for _ in 0..2 {
    expect tab.is_visible("Tuesday · 1 of 36 this week") and queue(tab, 0)[0] == "5 to go"
    expect card(tab, 0)[0] == "Hugo" and card(tab, 0)[2] == "0 of 208 pages"
    tab.reload()
  }
}

test "30 pages take the whole three seconds, which add no light to the picture" {
  set_time_limit(5m)
  tab = open_at_six(194)
  expect_dusk_in(tab, 3s)
  expect tab.is_visible("1 of 18 books finished")

  // The globe had 19.4 seconds at 71 candles, in a day of 180 at 105, and three more would make 8%.
  // The picture has a ray for each 0.4 seconds, and 49 of them were reflected.
  expect tab.is_visible("7% on the globes") and tab.count(css(".streak")) == 450 + 49
}

test "with 31 pages to go, dusk comes at once" {
  set_time_limit(5m)
  tab = open_at_six(193)
  expect is_dusk(tab) and tab.is_visible("0 of 18 books finished")
  expect tab.texts(css(".books td")) == ["A History of Moths", "193 of 224", "Not yet"]
  tab.click("On to Tuesday")
  expect card(tab, 0)[2] == "193 of 224 pages"
}

test "two readers finish at closing time, each is announced once, and nobody sets out" {
  set_time_limit(5m)
  tab = open_at_six(204, quill: 210)
  expect tab.texts(css(".advice")) == ["Closing time. 2 readers are on their last pages."]
  wait(1s)
  expect tab.texts(css(".advice")) == [waiting_for_wim] and tab.count(css(".toast")) == 1
  wait(500ms)
  expect tab.count(css(".desks li:nth-child(2) strong")) == 0
  expect queue(tab, 1) == ["5 to go", "Next: Cleo, 20 candles"]
  expect_dusk_in(tab, 500ms)

  expect tab.is_visible("2 of 18 books finished") and tab.is_visible("Candle stub · 444 pages read")
  expect tab.texts(css(".books td"))
    == ["Small Volcanoes", "220", "6:00 pm", "A History of Moths", "224", "6:00 pm"]
  expect tab.texts(css(".toast")).sorted()
    == ["Quill finished Small Volcanoes. ×", "Wim finished A History of Moths. ×"]
}

test "a lit reader who is far from the end stops at 6 pm" {
  set_time_limit(5m)
  tab = open_at_six(214, quill: 100)
  expect tab.texts(css(".advice")) == [waiting_for_wim]
  expect tab.texts(css(".light-level"))
    == ["Reading by 30 candles"] + List<Text>.filled(5, "Stopped for the day")
  expect tab.count(css(".nook.is-reading")) == 1 and tab.count(css(".nook .pages")) == 6
  expect_dusk_in(tab, 1s)
  expect tab.is_visible("1 of 18 books finished") and tab.is_visible("Candle stub · 324 pages read")
  expect tab.texts(css(".books td"))[3..] == ["Small Volcanoes", "100 of 220", "Not yet"]
  tab.click("On to Tuesday")
  expect card(tab, 1)[2] == "100 of 220 pages"
}

test "closing time stands still in a pause, in the help and while a question is open" {
  set_time_limit(5m)
  tab = open_at_six(210)
  wait(500ms)
  for (opening, closing) in [
    ("Pause", none),
    ("How to play", some("Back to the vault")),
    ("Next vault", some("Stay")),
  ] {
    tab.click(opening)
    wait(1m)
    if closing is some(button) { tab.click(button) }
    expect card(tab, 0)[2] == "215 of 224 pages" and tab.texts(css(".advice")) == [waiting_for_wim]
    tab.click("Resume")
  }

  expect_dusk_in(tab, 900ms)
  expect tab.is_visible("1 of 18 books finished")
}

test "starting the day over at closing time asks first, and keeps nothing" {
  set_time_limit(5m)
  tab = open_at_six(210)
  wait(500ms)
  tab.click("Pause")
  tab.click("Start the day over")
  expect tab.texts(css("dialog h2")) == ["Start the day over?"]
  tab.click("Start over")
  expect tab.is_visible("6:00 am") and tab.is_visible("Monday · 0 of 36 this week")
  expect tab.is_visible("No tally yet") and card(tab, 0)[2] == "0 of 224 pages"
}

test "a frame that runs across 6 pm counts toward the three seconds, even for a reader in the dark" {
  set_time_limit(5m)
  tab = open_before_six(210)
  wait(800ms)
  drag(tab, point(455.0, 262.0), rack)
  tab.set_frame_rate(4)
  wait(3s)
  expect tab.texts(css(".advice")) == [waiting_for_wim]
  wait(250ms)
  expect tab.texts(css(".books td")) == ["A History of Moths", "208 of 224", "Not yet"]
}

test "the help says that a reader gets time for the last 30 pages" {
  tab = open_vault()
  tab.click("How to play")
  expect tab.has_text(css("dialog"), "a seated reader gets time for the last 30 pages")
}
