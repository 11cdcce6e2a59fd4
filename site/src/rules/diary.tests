import ./keeper { short_monday, tend, wait_for_dusk }

fn diary_of_short_monday() -> List<SavedWeek> {
  var saved = List<SavedWeek>()
  expect keep(edit saved, Week(1), short_monday())
  saved
}

fn keep_dark_day(edit saved: List<SavedWeek>, week: Week) -> Bool {
  var day = week.morning()
  wait_for_dusk(edit day)
  keep(edit saved, week, day)
}

test "a saved week comes back as it was, and belongs to its own vault" {
  var saved = diary_of_short_monday()
  expect upcoming(saved, 2) == Week(2) and keep_dark_day(edit saved, Week(2))
  expect upcoming(saved, 1) == Week(1).after(short_monday())
  expect forget(edit saved, upcoming(saved, 1))
  expect upcoming(saved, 1) == Week(1) and upcoming(saved, 2).today() == :tuesday
}

test "a week that has ended is followed by a new Monday, and its Friday can't be kept twice" {
  var saved = diary_of_short_monday()
  for _ in 0..3 { expect keep_dark_day(edit saved, upcoming(saved, 1)) }
  friday = upcoming(saved, 1)
  expect keep_dark_day(edit saved, friday) and not keep_dark_day(edit saved, friday)
  expect latest(saved, 1).is_over() and latest(saved, 1).books() == 1
  expect upcoming(saved, 1) == Week(1) and keep_dark_day(edit saved, Week(1))
  expect latest(saved, 1).days_played == 1 and latest(saved, 1).books() == 0
}

test "a Tuesday isn't kept in a week that was started over, even once that has reached Tuesday" {
  var saved = diary_of_short_monday()
  old_week = upcoming(saved, 1)
  expect forget(edit saved, old_week)
  expect not keep_dark_day(edit saved, old_week)
  expect keep_dark_day(edit saved, Week(1)) and not keep_dark_day(edit saved, old_week)
  expect latest(saved, 1).days_played == 1 and latest(saved, 1).books() == 0
}

test "a saved week that doesn't fit its vault's list gives Monday" {
  var saved = diary_of_short_monday()
  edit week = saved[0]
  match each(0..7) {
    0 => week.days_played = -1
    1 => week.days_played = 6
    2 => week.bookmarks.truncate(35)
    3 => week.bookmarks.push(:unfinished(0))
    4 => week.bookmarks[0] = :unfinished(-1)
    5 => week.bookmarks[0] = :unfinished(22_400)
    else => week.bookmarks[0] = :finished(:tuesday, 0)
  }

  expect upcoming(saved, 1) == Week(1) and keep(edit saved, Week(1), short_monday())
  expect saved == diary_of_short_monday()
}

type Tab = left | middle | right
type Step = reload(Tab) | start_week_over(Tab) | play(Tab, is_upper_left: Bool, seconds: u8)
type Steps = List<Step> where it.size <= 12

// What each of the 36 has read, where a finished book is -1.
fn progress(week: Week) -> List<Int> {
  week.entries.map(entry => if entry.bookmark is :unfinished(time) { time } else { -1 })
}

test "whatever three tabs do, a day is kept just when nobody's place has changed since its dawn" (
  steps: Steps,
) {
  set_time_limit(2m)
  var saved = List<SavedWeek>(), tabs = List.filled(3, Week(1))
  names = Week(1).entries.map(entry => entry.ticket.name)
  blank = (0, List.filled(36, 0))

  // The days that have been played, and what everyone has read.
  var model = blank, dawns = List.filled(3, blank)
  for step in steps {
    :reload(tab) | :start_week_over(tab) | :play(tab, _, _) = step
    if step is :start_week_over(_) {
      expect forget(edit saved, upcoming(saved, 1))
      model = blank
    }

    if step is :play(_, is_upper_left, seconds) {
      var day = tabs[Int(tab)].morning()
      tend(edit day, if is_upper_left { 0 } else { 1 }, 250 * Int(seconds))
      wait_for_dusk(edit day)
      is_first = dawns[Int(tab)] == model
      expect keep(edit saved, tabs[Int(tab)], day) == is_first
      if is_first {
        model.0 += 1
        for reader in day.readers {
          at = names.find(reader.ticket.name) else panic("not on the list")
          model.1[at] = if reader.pages_left() == 0 { -1 } else { reader.time_read }
        }
      }

      if model.0 == 5 { model = blank }
    }

    (tabs[Int(tab)], dawns[Int(tab)]) = (upcoming(saved, 1), model)
    expect (tabs[Int(tab)].days_played, progress(tabs[Int(tab)])) == model
  }
}
