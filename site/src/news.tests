// The announcements of finished books.
import test_tabs { BrowserTab, css, wait }
import ./helpers { drag, first_mirror, first_pane, open_saved, position }
import ./rules/daylight { Day }
import ./rules/geometry { point }
import ./rules/weeks { Bookmark, SavedWeek, Week }

with test_tabs

// Vault 1's Tuesday, when each of these has so many milliseconds of reading left.
fn tuesday_with(time_left: [(Str, Int)]) -> SavedWeek {
  bookmarks = Week(1).entries.map(entry => {
    (_, left) = time_left.first_where(((name, _)) => name == entry.ticket.name)
      else return Bookmark.unfinished(0)
    Bookmark.unfinished(entry.ticket.book.reading_time() - left)
  })

  SavedWeek { vault: 1, days_played: 1, bookmarks }
}

// Drags the ring of the nth glass that's hung to an alcove's globe.
fn aim(tab: BrowserTab, nth: Int, alcove: Int) {
  globe = Day(1).vault.alcoves[alcove].globe()
  drag(tab, position(tab, ":nth-child({nth} of .handle) circle"), globe)
}

// Lights Wim, Quill, Vesna and Odile.
fn light_four(tab: BrowserTab) {
  drag(tab, first_mirror, point(570.0, 345.0))
  drag(tab, first_pane, point(522.0, 185.0))
  drag(tab, point(558.0, 766.0), point(543.0, 265.0))
  for (nth, alcove) in [(2, 0), (3, 1), (1, 2)] { aim(tab, nth, alcove) }
  drag(tab, point(616.0, 766.0), point(339.0, 251.0))
  aim(tab, 4, 5)
}

// Lets some frames pass, and adds up how long each announcement shows. None may cover Pause.
fn watch(tab: BrowserTab, frames: Int, edit shown: Map<Text, Duration>) {
  pause = tab.bounding_box("Pause")
  for _ in 0..frames {
    for text in tab.texts(css(".toast")) { shown.get_or_insert(text, 0s) += 250ms }
    if tab.count(css(".toast")) > 0 {
      expect not tab.bounding_boxes(css(".toast")).any(toast => toast.overlaps(pause))
    }

    wait(250ms)
  }
}

test "four books that are finished together each show for three seconds, clear of Pause" {
  set_time_limit(2m)
  tab = open_saved(tuesday_with([("Wim", 200), ("Quill", 200), ("Vesna", 200), ("Odile", 200)]))
  light_four(tab)
  tab.resize(375, 553)
  tab.click("Begin")
  var shown = Map<Text, Duration>()
  watch(tab, 40, edit shown)
  expect tab.is_visible("4 of 18 books finished") and tab.count(css(".toast")) == 0
  expect shown.keys().sorted() == [
    "Odile finished Notes on Dust. ×",
    "Quill finished Small Volcanoes. ×",
    "Vesna finished The Salt Almanac. ×",
    "Wim finished A History of Moths. ×",
  ]
  expect shown.values() == [3s, 3s, 3s, 3s]
}

test "however close together all six alcoves finish, each book shows for three seconds" {
  set_time_limit(3m)
  gap = each(0, 250, 1000)
  names = ["Wim", "Quill", "Vesna", "Odile", "Farid", "Pim"]
  time_left = List.filled_by(6, i => (names[i], if i < 4 { 200 + i * gap } else { 200 }))
  tab = open_saved(tuesday_with(time_left))
  light_four(tab)
  tab.resize(375, 553)
  tab.click("Begin")
  var shown = Map<Text, Duration>()
  watch(tab, 2 + 3 * gap / 250, edit shown)

  // The last two need more light, so they get the whole beam for a frame each.
  for key in ["5", "x", "6", "x", "7", "x"] { tab.press(key) }
  for alcove in [3, 4] {
    aim(tab, 1, alcove)
    watch(tab, 1, edit shown)
  }

  expect tab.is_visible("6 of 18 books finished")
  watch(tab, 40, edit shown)
  expect shown.keys().map(text => Text(text.cut(' ').0)).sorted()
    == names.map(name => Text(name)).sorted()
  expect shown.values() == List.filled(6, 3s) and tab.count(css(".toast")) == 0
}
