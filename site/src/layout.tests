// How the page fits windows of every size.
import test_tabs { BrowserTab, css }
import ./helpers {
  after_short_monday, begin_and_pause, drag, finish_two_books, first_pane, open_on_touch_screen,
  open_saved, open_vault, pane_hook, play_dark_day, rack,
}

with test_tabs

test "the whole picture is in view on a laptop, and on a phone either way up" {
  tab = open_vault()
  for (width, height) in [(1366, 650), (390, 800), (844, 390), (320, 600)] {
    tab.resize(width, height)
    picture = tab.bounding_box(css("#vault"))
    expect picture.y + picture.height <= F64(height) and picture.width >= 300.0
    expect not tab.overflows_horizontally(css("html"))
  }
}

// The picture takes a finger's drags for the glass, so the page is swiped beside it or below it.
test "in any window, the picture is no taller than that, and leaves a finger room to swipe" {
  set_time_limit(3m)
  tab = open_saved(after_short_monday())
  for width in [320, 360, 420, 480, 540, 559, 560, 568, 608, 609, 680, 844, 1024, 1366, 1920] {
    for height in [200, 260, 320, 360, 420, 480, width - 1, width, 700, 1080] {
      tab.resize(width, height)
      picture = tab.bounding_box(css("#vault"))
      expect 200.0 <= picture.width and picture.height <= F64(height)
      expect max(F64(width) - picture.width, F64(height) - picture.height) >= 44.0
      expect not tab.overflows_horizontally(css("html"))
    }
  }
}

// Swipes up or down the window's right edge until all of the target is in view.
fn swipe_to(tab: BrowserTab, target: Str, width: F64, height: F64) {
  for _ in 0..20 {
    box = tab.bounding_box(target)
    if box.y >= 0.0 and box.y + box.height <= height { return }
    middle = height / 2.0 - tab.bounding_box(css("main")).y
    tab.finger_down(css("main"), width - 30.0, middle)
    tab.finger_move(css("main"), width - 30.0, middle + if box.y < 0.0 { 60.0 } else { -60.0 })
    tab.finger_up()
  }

  panic("swiping didn't reach {target}")
}

test "a small phone that's held sideways can be played by finger alone" {
  set_time_limit(2m)
  (width, height) = each((568, 320), (592, 336), (608, 360), (568, 260), (480, 320))
  tab = open_on_touch_screen(after_short_monday())
  tab.resize(width, height)
  title = tab.bounding_box(css("h1"))
  tab.finger_down(css("h1"), 20.0, title.height - 1.0)
  tab.finger_move(css("h1"), 20.0, 1.0 - title.y)
  tab.finger_up()
  expect tab.bounding_box(css("h1")).y < 0.0 and not tab.overflows_horizontally(css("html"))

  vault = css("#vault")
  expect tab.bounding_box(vault).height <= F64(height) and tab.bounding_box(vault).width >= 260.0
  swipe_to(tab, css(".rack"), F64(width), F64(height))
  before = tab.bounding_box(css("main"))
  tab.finger_down(vault, first_pane.x, first_pane.y)
  tab.finger_move(vault, 400.0, 500.0)
  tab.finger_up()
  expect tab.count(css(".pane.hung")) == 1 and tab.bounding_box(css("main")) == before

  swipe_to(tab, "Begin", F64(width), F64(height))
  tab.tap("Begin")
  swipe_to(tab, "Next vault", F64(width), F64(height))
  tab.tap("Next vault")
  expect tab.is_visible("Leave before dusk?")
}

test "a dusk fits the narrow ledger of a small phone that's held sideways" {
  set_time_limit(3m)
  tab = open_on_touch_screen(after_short_monday())
  tab.resize(560, 260)
  play_dark_day(tab)
  expect tab.is_visible("On to Wednesday") and tab.bounding_box(css("#print")).height <= 260.0
  expect not tab.overflows_horizontally(css("html"))
    and not tab.overflows_horizontally(css(".choices"))
}

test "the picture fills an upright phone's width, and a laptop's height" {
  tab = open_vault()
  tab.resize(390, 800)
  expect tab.bounding_box(css("#vault")).width == 390.0
  tab.resize(1366, 800)
  expect tab.bounding_box(css("#vault")).height.round() == 768.0
}

test "on a phone that's held sideways, glass can be moved while books are announced" {
  set_time_limit(2m)
  tab = open_vault()
  tab.resize(844, 390)
  finish_two_books(tab)
  drag(tab, pane_hook, rack)
  expect tab.count(css(".pane.hung")) == 0
}

test "on laptops, tablets and phones, news covers nothing below ground, nor the Pause button" {
  set_time_limit(2m)
  tab = open_vault()
  finish_two_books(tab)
  for (long, short) in [
    (1920, 1000), (1366, 650), (1024, 768), (844, 390), (667, 375), (568, 320),
  ] {
    for (width, height) in [(long, short), (short, long)] {
      tab.resize(width, height)
      in_play = [tab.bounding_box(css(".rock")), tab.bounding_box("Pause")]
      for toast in tab.bounding_boxes(css(".toast")) {
        expect not in_play.any(part => part.overlaps(toast))
      }
    }
  }
}

test "a pause's three buttons are inside the picture on a phone either way up" {
  set_time_limit(2m)
  tab = open_saved(after_short_monday())
  begin_and_pause(tab)
  for (width, height) in [(320, 600), (390, 800), (844, 390), (667, 375), (568, 320), (568, 260)] {
    tab.resize(width, height)
    buttons = tab.bounding_boxes(css(".notice button"))
    picture = tab.bounding_box(css("#vault"))
    expect buttons.size == 3
      and buttons.all(box => box.y + box.height <= picture.y + picture.height)
  }
}
