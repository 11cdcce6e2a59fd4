import json
import test_tabs { BrowserTab, css, wait }
import ./helpers {
  Elsewhere, after_short_monday, begin_dark_day, bests, card, dawn_beam, drag, finish_two_books,
  first_mirror, first_pane, morning_after, open_saved, open_vault, play_dark_day, play_short_monday,
  point_to, position, queue, save, start_day_over, stored_text, wims_globe,
}

with test_tabs

fn expect_monday(tab: BrowserTab) {
  expect tab.is_visible("Monday · 0 of 36 this week")
  expect tab.is_visible("6:00 am") and tab.count(css(".sitter")) == 2
  expect card(tab, 0)[2] == "0 of 224 pages" and card(tab, 1)[0] == "Quill"
}

// The morning after the short Monday.
fn expect_tuesday(tab: BrowserTab) {
  expect tab.is_visible("Tuesday · 1 of 36 this week")
  expect tab.is_visible("6:00 am") and tab.is_visible("0 of 18 books finished")
  expect tab.texts(css(".notice")) == ["Forecast: 1 cloudy hour, at 10 am."]
  expect tab.count(css(".hung")) == 1 and position(tab, ".hung") == first_mirror
  expect tab.texts(css(".desks strong")) == ["Wim", "Cleo", "Vesna", "Farid", "Pim", "Odile"]
  expect tab.count(css(".sitter")) == 6 and tab.count(css(".hint")) == 0
  expect card(tab, 0)[2] == "222 of 224 pages" and card(tab, 1)[2] == "0 of 180 pages"
  expect queue(tab, 0)[0] == "6 to go" and queue(tab, 1) == ["5 to go", "Next: Jun, 30 candles"]
}

test "going on, reloading and coming back from another vault all give the same Tuesday" {
  set_time_limit(3m)
  tab = open_vault()
  play_short_monday(tab)
  tab.click("On to Tuesday")
  expect_tuesday(tab)
  tab.reload()
  expect_tuesday(tab)
  tab.click("Next vault")
  expect tab.is_visible("Vault 2") and tab.is_visible("Monday · 0 of 36 this week")
  tab.click("Previous vault")
  expect_tuesday(tab)
  expect tab.browser_messages().is_empty()
}

test "Tuesday waits for Begin or P, and starting it over brings back its own morning" {
  set_time_limit(2m)
  tab = open_saved(after_short_monday())
  drag(tab, dawn_beam, wims_globe)
  wait(5s)
  expect card(tab, 0)[2..] == ["222 of 224 pages", "Reading by 60 candles"]
  if each(true, false) { tab.click("Begin") } else { tab.press("p") }
  wait(1s)
  expect tab.is_visible("1 of 18 books finished") and card(tab, 0)[0] == "Hugo"
  expect tab.is_visible("Tuesday · 2 of 36 this week")
  expect queue(tab, 0) == ["5 to go", "Next: Yara, 30 candles"]
  wait(8s)
  expect tab.count(css(".sitter")) == 5
  wait(1s)
  expect tab.count(css(".sitter")) == 6

  tab.click("Pause")
  start_day_over(tab)
  expect_tuesday(tab)
}

test "of two tabs that play Monday, the first to reach dusk counts" {
  set_time_limit(4m)
  (first, second) = (open_vault(), open_vault())
  finish_two_books(second)
  second.click("Pause")
  play_short_monday(first)
  expect first.count(css(".alert")) == 0
  expect second.is_visible("Monday · 2 of 36 this week")

  second.click("Resume")
  wait(160s)
  expect second.is_visible("2 of 18 books finished") and second.is_visible("Best: 1 book")
  expect second.has_text(css(".alert"), "This day wasn't kept")
  expect second.is_visible("Monday · 1 of 36 this week")
  second.click("On to Tuesday")
  expect_tuesday(second)
  for tab in [first, second] {
    tab.reload()
    expect_tuesday(tab)
  }
}

const wont_be_kept = "This day won't be kept: the saved week has changed since its dawn."

test "another tab's dusk brings a dawn up to date, and warns a day that has begun" {
  set_time_limit(5m)
  (first, waiting, begun) = (open_vault(), open_vault(), open_vault())
  for tab in [first, waiting] { tab.press("5") }
  finish_two_books(begun)
  begun.click("Pause")
  wait(3s)
  screens = [first, waiting, begun].map(tab => tab.screen())
  cards = begun.texts(css(".desks li"))

  play_dark_day(open_vault("/?vault=2"))
  expect [first, waiting, begun].map(tab => tab.screen()) == screens
  expect first.count(css(".hung")) == 2 and waiting.count(css(".hung")) == 2

  first.press("x")
  play_dark_day(first)
  expect waiting.is_visible("Tuesday · 0 of 36 this week") and waiting.is_visible("Begin")
  expect waiting.count(css(".hung")) == 1 and position(waiting, ".hung") == first_mirror
  expect begun.is_visible("Monday · 2 of 36 this week") and begun.texts(css(".desks li")) == cards
  expect begun.texts(css(".alert")) == [wont_be_kept]

  begun.click("Resume")
  expect begun.texts(css(".alert")) == [wont_be_kept]
  wait(160s)
  expect begun.texts(css(".alert"))
    == ["This day wasn't kept: the saved week had changed since its dawn."]
  expect begun.is_visible("2 of 18 books finished")
  expect bests(begun) == ["Best: 0 books"]
}

type Step = save(Elsewhere) | save_while_frozen(Elsewhere) | hang_pane | begin | start_day_over
type Steps = List<Step> where it.size <= 10

test "whatever is saved meanwhile, a dawn is the saved one, and a day that can't be kept says so" (
  steps: Steps,
) {
  set_time_limit(3m)
  tab = open_vault()
  var due: Text = morning_after(:nothing), shown = due, has_begun = false, has_pane = false
  for step in steps {
    match step {
      :save(elsewhere) => {
        tab.store(:local, "weeks", stored_text(elsewhere))
        due = morning_after(elsewhere)
      }
      :save_while_frozen(elsewhere) => {
        tab.hide()
        tab.store(:local, "weeks", stored_text(elsewhere), is_heard: false)
        tab.show()
        due = morning_after(elsewhere)
      }
      :hang_pane => if not has_begun {
        tab.press("5")
        has_pane = true
      }
      :begin => {
        tab.press("p")
        has_begun = true
      }
      :start_day_over => if has_begun {
        if tab.is_visible("Pause") { tab.click("Pause") }
        start_day_over(tab)
        (has_begun, has_pane) = (false, false)
      }
    }

    if not has_begun and shown != due { (shown, has_pane) = (due, false) }
    expect tab.texts(css(".week-count")) == [shown] and tab.is_visible("Begin") != has_begun
    expect tab.count(css(".pane.hung")) == if has_pane { 1 } else { 0 }
    expect tab.is_visible(wont_be_kept) == (shown != due)
  }
}

test "a tab that hasn't yet heard of another's dusk doesn't save over it" {
  set_time_limit(3m)
  tab = open_vault()
  begin_dark_day(tab)
  tab.store(:local, "weeks", "[{json.encode(after_short_monday())}]", is_heard: false)
  wait(184s)
  expect tab.has_text(css(".alert"), "This day wasn't kept") and tab.is_visible("No tally yet")
  tab.click("On to Tuesday")
  expect_tuesday(tab)
}

test "a dusk that wasn't heard of is found when a day begins, and when it's started over" {
  tab = open_vault()
  tab.store(:local, "weeks", stored_text(:thursday), is_heard: false)
  tab.click("Begin")
  expect tab.is_visible(wont_be_kept)
  tab.click("Pause")
  tab.store(:local, "weeks", stored_text(:tuesday), is_heard: false)
  start_day_over(tab)
  expect_tuesday(tab)
}

test "a new morning takes the old one's glass out of the keeper's hand" {
  tab = open_vault()
  point_to(tab, first_pane)
  tab.pointer_down()
  point_to(tab, dawn_beam)
  expect tab.count(css(".pane.hung")) == 1
  save(tab, after_short_monday())
  point_to(tab, wims_globe)
  tab.pointer_up()
  expect_tuesday(tab)
}

test "a saved week that can't be read gives Monday" {
  set_time_limit(2m)
  tab = open_saved(after_short_monday())
  expect_tuesday(tab)
  text = tab.stored(:local, "weeks") else panic("nothing is saved")
  damaged = each(
    "moths",
    "null",
    text.first_bytes(90),
    text.replace("monday", "sunday"),
    text.replace("22250", "22400"),
  )
  tab.store(:local, "weeks", damaged)
  expect_monday(tab)
  tab.reload()
  expect_monday(tab)
}

test "one vault's unreadable week leaves another's as it was" {
  tab = open_vault()
  tab.store(
    :local,
    "weeks",
    `[{"vault":2,"bookmarks":"eaten"},` + json.encode(after_short_monday()) + "]",
  )
  tab.reload()
  expect_tuesday(tab)
}

test "the next dusk saves over a week that couldn't be read" {
  set_time_limit(3m)
  tab = open_vault()
  tab.store(:local, "weeks", each("moths", `[{"vault":1,"bookmarks":"eaten"}]`))
  play_dark_day(tab)
  tab.reload()
  expect tab.is_visible("Tuesday · 0 of 36 this week")
}

test "the week goes on in its tab when the browser can't save it" {
  set_time_limit(3m)
  tab = open_saved(after_short_monday())
  tab.set_storage_full(true)
  for next in ["Wednesday", "Thursday"] {
    play_dark_day(tab)
    expect tab.count(css(".ledger .alert")) == 0
    tab.click("On to {next}")
    expect card(tab, 0)[2] == "222 of 224 pages"
  }
}
