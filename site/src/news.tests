import test_tabs { BrowserTab, css, wait }
import ./helpers {
  aim, drag, first_mirror, first_pane, open_on_touch_screen, open_saved, pane_hook, second_pane,
}
import ./rules/geometry { Vector, point }
import ./rules/keeper { monday }
import ./rules/weeks { Bookmark, SavedWeek, Week }

with test_tabs

// Vault 1's Tuesday, when each of these has so many milliseconds of reading left.
fn tuesday_with(time_left: [(Str, Int)]) -> SavedWeek {
  bookmarks = Week(1).entries.map(entry => {
    (_, left) = time_left.first_where(((name, _)) => name == entry.ticket.name)
      else return Bookmark.unfinished(0)
    Bookmark.unfinished(entry.ticket.book.reading_time() - left)
  })

  SavedWeek { vault: 1, days_played: 1, bookmarks }
}

fn globe_of(alcove: Int) -> Vector { monday(1).vault.alcoves[alcove].globe() }

// Lights Wim, Quill, Vesna and Odile.
fn light_four(tab: BrowserTab) {
  drag(tab, first_mirror, point(570.0, 345.0))
  drag(tab, first_pane, pane_hook)
  drag(tab, second_pane, point(543.0, 265.0))
  for (nth, alcove) in [(2, 0), (3, 1), (1, 2)] { aim(tab, globe_of(alcove), nth: nth) }
  drag(tab, point(616.0, 766.0), point(339.0, 251.0))
  aim(tab, globe_of(5), nth: 4)
}

// This stops between two frames, so that `watch` doesn't look just as an announcement comes or
// goes.
fn begin_on_phone(tab: BrowserTab) {
  tab.resize(375, 553)
  tab.click("Begin")
  tab.hover("Pause")
  wait(125ms)
}

// Lets some frames pass, and adds up how long each announcement shows. None may cover Pause.
fn watch(tab: BrowserTab, frames: Int, edit shown: Map<Text, Duration>) {
  pause = tab.bounding_box("Pause")
  for _ in 0..frames {
    for text in tab.texts(css(".toast")) { shown.get_or_insert(text, 0s) += 250ms }
    if not tab.texts(css(".toast")).is_empty() {
      expect not tab.bounding_boxes(css(".toast")).any(toast => toast.overlaps(pause))
    }

    wait(250ms)
  }
}

fn open_with_four_nearly_done() -> BrowserTab {
  tab = open_saved(tuesday_with([("Wim", 200), ("Quill", 200), ("Vesna", 200), ("Odile", 200)]))
  light_four(tab)
  begin_on_phone(tab)
  tab
}

test "four books that are finished together each show for three seconds, clear of Pause" {
  set_time_limit(2m)
  tab = open_with_four_nearly_done()
  var shown = Map<Text, Duration>()
  watch(tab, 40, edit shown)
  expect tab.is_visible("4 of 18 books finished") and tab.count(css(".toast")) == 0
  expect shown.keys().sorted() == [
    "Odile finished Notes on Dust. ×",
    "Quill finished Small Volcanoes. ×",
    "Vesna finished The Salt Almanac. ×",
    "Wim finished A History of Moths. ×",
  ]
  expect shown.values() == [3s, 3s, 3s, 3s]
}

test "on a touch screen, where everything is larger, the news is clear of Pause too" {
  set_time_limit(2m)
  tab = open_on_touch_screen(tuesday_with([("Wim", 200), ("Vesna", 200)]))
  light_four(tab)
  tab.tap("Begin")
  wait(1s)
  for (width, height) in [(375, 553), (320, 553), (568, 320), (568, 260), (667, 331)] {
    tab.resize(width, height)
    news = tab.bounding_boxes(css(".toast"))
    expect news.size == 2 and not news.any(toast => toast.overlaps(tab.bounding_box("Pause")))
  }
}

test "a pointer that rests on the news doesn't hold back the rest, or pile it over Pause" {
  set_time_limit(2m)
  tab = open_with_four_nearly_done()
  wait(500ms)
  tab.hover(css(".toast", showing: "Wim"))
  var shown = Map<Text, Duration>()
  watch(tab, 40, edit shown)
  expect shown.keys().map(text => Text(text.cut(' ').0)) == ["Quill", "Wim", "Odile", "Vesna"]
  expect shown.values()[2..].all(time => time >= 3s)
}

test "news that's waiting its turn isn't used up while the tab is hidden" {
  set_time_limit(2m)
  tab = open_with_four_nearly_done()
  wait(500ms)
  tab.hide()
  wait(1m)
  tab.show()
  expect tab.texts(css(".toast")).map(text => Text(text.cut(' ').0)) == ["Odile", "Vesna"]
}

// Those who walk in cast shadows, so a book may take a few frames longer than its pages do.
fn watch_until_finished(tab: BrowserTab, books: Int, edit shown: Map<Text, Duration>) {
  count = "{books} of 18 books finished"
  for _ in 0..24 {
    if not tab.is_visible(count) { watch(tab, 1, edit shown) }
  }

  expect tab.is_visible(count)
}

test "however close together all six alcoves finish, each book shows for three seconds" {
  set_time_limit(3m)
  gap = each(0, 250, 500)
  names = ["Odile", "Vesna", "Wim", "Quill", "Farid", "Pim"]
  time_left = List.filled_by(6, i => (names[i], if i < 4 { 200 + i * gap } else { 100 }))
  tab = open_saved(tuesday_with(time_left))
  light_four(tab)
  begin_on_phone(tab)
  var shown = Map<Text, Duration>()
  watch_until_finished(tab, 4, edit shown)

  // The last two need more light, so they get the whole beam in turn.
  for key in ["5", "x", "6", "x", "7", "x"] { tab.press(key) }
  aim(tab, globe_of(3))
  watch_until_finished(tab, 5, edit shown)
  relay = monday(1).vault.alcoves[4].spot(-130.0, 52.0)
  drag(tab, point(326.0, 766.0), relay)
  aim(tab, relay)
  aim(tab, globe_of(4), nth: 2)
  watch_until_finished(tab, 6, edit shown)

  watch(tab, 40, edit shown)
  expect shown.keys().map(text => Text(text.cut(' ').0)).sorted()
    == names.map(name => Text(name)).sorted()
  expect shown.values() == List.filled(6, 3s) and tab.count(css(".toast")) == 0
}
