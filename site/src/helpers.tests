// Steps and questions that the page tests share.
import json
import test_tabs { BrowserTab, css, open_blank_tab, open_tab, wait }
import ./rules/geometry { Vector, point }
import ./rules/keeper
import ./rules/weekdays { Weekday }
import ./rules/weeks { Bookmark, SavedWeek, Week }

fn parse_point(text: Str) -> Vector {
  [some(x), some(y)] = text.split(' ').list().map(part => part.to_float()) else panic("not a point")
  point(x, y)
}

// The two ends of each line in a path.
pub fn lines_of(tab: BrowserTab, selector: Str) -> List<(Vector, Vector)> {
  path = tab.attribute(css(selector), "d") else panic("not a path")
  path.split('M').list()[1..].map(line => {
    (from, to) = line.cut('L')
    (parse_point(from), parse_point(to else ""))
  })
}

// A low frame rate lets a whole day pass quickly.
pub fn open_vault(address: Str = "/") -> BrowserTab {
  tab = open_tab(address)
  tab.set_frame_rate(4)
  tab
}

// Places in vault 1, in the picture's own units.
pub const first_mirror = point(540.0, 262.0)
pub const dawn_beam = point(350.0, 254.0)
pub const first_pane = point(500.0, 766.0)
pub const second_pane = point(558.0, 766.0)
pub const pane_hook = point(522.0, 185.0)  // It's in the dawn's sunbeam, above the first mirror.
pub const pane_beam = point(452.0, 162.0)  // A pane that's hung there sends its beam through this.
pub const wims_globe = point(156.0, 318.0)
pub const quills_globe = point(839.0, 318.0)
pub const rack = point(500.0, 780.0)

pub fn point_to(tab: BrowserTab, spot: Vector) { tab.point_at(css("#vault"), spot.x, spot.y) }

pub fn drag(tab: BrowserTab, from: Vector, to: Vector) {
  point_to(tab, from)
  tab.pointer_down()
  point_to(tab, to)
  tab.pointer_up()
}

// Drags the brass ring of the nth glass that's hung.
pub fn aim(tab: BrowserTab, at: Vector, nth: Int = 1) {
  drag(tab, position(tab, ":nth-child({nth} of .handle) circle"), at)
}

pub fn press_all(tab: BrowserTab, presses: [(Str, Int)]) {
  for (key, times) in presses {
    for _ in 0..times { tab.press(key) }
  }
}

// Lights Wim with the mirror, and Quill with a pane in the sunbeam above it. That begins the day.
pub fn light_both(tab: BrowserTab) {
  drag(tab, dawn_beam, wims_globe)
  drag(tab, first_pane, pane_hook)
  drag(tab, pane_beam, quills_globe)
}

pub fn position(tab: BrowserTab, selector: Str) -> Vector {
  transform = tab.attribute(css(selector), "transform") else panic("it has no transform")
  parse_point(transform.cut(')').0.replace("translate(", ""))
}

// Puts the two beams of `light_both` back on their globes.
pub fn touch_up(tab: BrowserTab) {
  drag(tab, point(420.0, 283.0), wims_globe)
  drag(tab, point(640.0, 230.0), quills_globe)
}

pub fn finish_two_books(tab: BrowserTab) {
  light_both(tab)
  wait(11s)
  touch_up(tab)
  wait(12s)
  expect tab.count(css(".toast")) == 2
}

// Quill finishes, all the glass is put away when Wim has 222 of 224 pages, and the day runs to
// dusk, which waits three seconds for him.
pub fn play_short_monday(tab: BrowserTab) {
  light_both(tab)
  wait(11s)
  touch_up(tab)
  wait(11.25s)
  drag(tab, first_mirror, rack)
  drag(tab, pane_hook, rack)
  wait(163s)
}

// Puts the only hung glass away, and begins.
pub fn begin_dark_day(tab: BrowserTab) { press_all(tab, [("1", 1), ("x", 1), ("p", 1)]) }

// Swings the mirror's beam onto Wim's globe, and begins.
pub fn begin_by_keys(tab: BrowserTab) { press_all(tab, [("1", 1), ("shift+a", 1), ("p", 1)]) }

pub fn begin_and_pause(tab: BrowserTab) { press_all(tab, [("p", 2)]) }

// From a pause, asks to start the day over, and says yes.
pub fn start_day_over(tab: BrowserTab) {
  for label in ["Start the day over", "Start over"] { tab.click(label) }
}

// This allows for closing time, in case somebody is on their last pages.
pub fn play_dark_day(tab: BrowserTab) {
  begin_dark_day(tab)
  wait(184s)
}

// Hangs a pane and a mirror in the evening's sunbeam, and lights Wim's alcove and maybe Quill's.
pub fn light_at_evening(tab: BrowserTab, is_quill_lit: Bool = false) {
  drag(tab, point(268.0, 766.0), point(455.0, 262.0))
  aim(tab, wims_globe)
  if not is_quill_lit { return }
  drag(tab, first_pane, point(479.0, 185.0))
  aim(tab, quills_globe, nth: 2)
}

// Saves a week, as another tab would.
pub fn save(tab: BrowserTab, week: SavedWeek) {
  tab.store(:local, "weeks", "[{json.encode(week)}]")
}

pub fn load(tab: BrowserTab, week: SavedWeek) {
  save(tab, week)
  tab.reload()
  tab.set_frame_rate(4)
}

// Opens vault 1 in a browser that has saved this week.
pub fn open_saved(week: SavedWeek) -> BrowserTab {
  tab = open_vault()
  load(tab, week)
  tab
}

// The look has larger buttons and news there.
pub fn open_on_touch_screen(week: SavedWeek) -> BrowserTab {
  tab = open_blank_tab()
  tab.add_touch_screen()
  tab.visit("/")
  load(tab, week)
  tab
}

// 35 books are finished by Wednesday's dusk. Oren, the last in Wim's alcove, has 200 pages left.
pub fn one_book_to_go() -> SavedWeek {
  bookmarks = List.filled_by(36, i => {
    if i == 30 { Bookmark.unfinished(400) } else { Bookmark.finished(Weekday.all[i / 15], 170_000) }
  })

  SavedWeek { vault: 1, days_played: 3, bookmarks }
}

// The same on Friday, when Oren has read this many of his 204 pages.
pub fn last_friday(pages: Int) -> SavedWeek {
  var friday = SavedWeek { ..one_book_to_go(), days_played: 4 }
  friday.bookmarks[30] = :unfinished(100 * pages)
  friday
}

// Lights the reader in Wim's alcove from dawn, and keeps them lit for 19 seconds.
pub fn begin_with_wims_alcove(tab: BrowserTab) {
  drag(tab, dawn_beam, wims_globe)
  tab.click("Begin")
  wait(10s)
  aim(tab, wims_globe)
  wait(9s)
}

pub fn after_short_monday() -> SavedWeek { Week(1).after(keeper.short_monday()).saved() }

// What another tab may have left in the browser.
pub type Elsewhere = nothing | other_vault | tuesday | thursday | ended | unreadable

// What's in the browser, and the morning that a reload would then show.
pub table stored_text(elsewhere: Elsewhere) -> Text {
  :nothing     => "[]"
  :other_vault => json.encode([Week(2).saved()])
  :tuesday     => json.encode([after_short_monday()])
  :thursday    => json.encode([Week(2).saved(), one_book_to_go()])
  :ended       => json.encode([SavedWeek { ..one_book_to_go(), days_played: 5 }])
  :unreadable  => "moths"
}

pub table morning_after(elsewhere: Elsewhere) -> Str {
  :tuesday  => "Tuesday · 1 of 36 this week"
  :thursday => "Thursday · 35 of 36 this week"
  else      => "Monday · 0 of 36 this week"
}

// What a card says of its alcove's reader and light.
pub fn card(tab: BrowserTab, alcove: Int) -> List<Text> {
  tab.texts(css(".desks li:nth-child({alcove + 1}) > :not(small)"))
}

// What it says of those who are still to come.
pub fn queue(tab: BrowserTab, alcove: Int) -> List<Text> {
  tab.texts(css(".desks li:nth-child({alcove + 1}) > small"))
}

pub fn bests(tab: BrowserTab) -> List<Text> { tab.texts(css(".vaults small")) }
