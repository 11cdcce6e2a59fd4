// One week in one vault, as it stands overnight: who is on the list, and how far each has read.
import json { Json }
import ./daylight { Day }
import ./draws { Draw, draw }
import ./glassware { Glass }
import ./masonry { Vault, alcove_count }
import ./outcomes { Outcome }
import ./reading { Reader, Ticket }
import ./roster { readers_in_a_week }
import ./sun { Time }
import ./weather
import ./weekdays { Weekday, day_count }

const readers_to_an_alcove_each_day = 3
pub const most_books_in_a_day = alcove_count * readers_to_an_alcove_each_day

pub type Bookmark = unfinished(time_read: Int) | finished(on: Weekday, at: Time)
pub Bookmark is Json

pub data Entry { ticket: Ticket, bookmark: Bookmark }

pub fn Entry.is_finished(self) -> Bool { @bookmark is :finished(_, _) }

fn Entry.finish(self) -> (Weekday, Time)? {
  if @bookmark is :finished(on, at) { (on, at) } else { none }
}

// An alcove's entries are in the order in which its readers come.
pub type Week {
  pub readonly seed: Int,
  pub readonly days_played: Int,
  pub readonly entries: List<Entry>,
  vault: Vault,
  glasses: List<Glass>,
}
  claim 0 <= @days_played <= day_count and @entries.size == readers_in_a_week
  claim every i, entry in @entries { identical(entry.ticket, draw(@seed).tickets[i]) }
  claim identical((@vault, @glasses), (draw(@seed).vault, draw(@seed).glasses))
  claim every i, glass in @glasses { glass.id == i }
  claim every entry in @entries { entry.is_possible(@days_played) }
  // No two readers have the same book, and each has one bookmark, so no book counts twice.
  claim every later in 0..@entries.size {
    every earlier in 0..later {
      @entries[earlier].ticket.book.title != @entries[later].ticket.book.title
    }
  }

pub fn Week.new(seed: Int) -> Week {
  claim result.seed == seed and result.days_played == 0
  claim every entry in result.entries { entry.bookmark == :unfinished(0) }

  Draw { vault, tickets, glasses } = draw(seed)
  entries = tickets.map(ticket => Entry { ticket, bookmark: :unfinished(0) })
  Week { seed, days_played: 0, entries, vault, glasses }
}

pub fn Week.books(self) -> Int { @entries.count(entry => entry.is_finished()) }
pub fn Week.is_over(self) -> Bool { @books() == readers_in_a_week or @days_played == day_count }

pub fn Week.books_on(self, weekday: Weekday) -> Int {
  @entries.count(entry => entry.bookmark is :finished(on, _) and on == weekday)
}

pub fn standing(today: Weekday, books: Int) -> Text {
  "{today.label} · {books} of {readers_in_a_week} this week"
}

// Returns none until the week is over.
pub fn Week.outcome(self) -> Outcome? {
  claim match result {
    none => @days_played < 5 and @books() < 36
    some(:short(books)) => @days_played == 5 and books == @books() and books < 36
    some(:full(on, at)) => @books() == 36
      and any entry in @entries { entry.bookmark == :finished(on, at) }
  }

  // A full week is timed by its last book.
  claim every entry in @entries {
    if result is some(:full(last_on, last_at)) and entry.bookmark is :finished(on, at) {
      Int(on) < Int(last_on) or (on == last_on and at <= last_at)
    }
  }

  if not @is_over() { return none }
  if @books() < readers_in_a_week { return :short(@books()) }

  finishes = @entries.filter_map(entry => entry.finish())
  (on, at) = finishes.max_by(((on, at)) => (Int(on), at)) else panic("a full week has books")
  :full(on, at)
}

// How many of an alcove's readers have yet to finish, once today's `tally` is counted.
pub fn Week.left_in(self, alcove: Int, tally: [Reader]) -> Int {
  @entries.count(entry => entry.ticket.alcove.id == alcove and not entry.is_finished())
    - tally.count(reader => reader.ticket.alcove.id == alcove)
}

// The first day that hasn't reached dusk.
pub fn Week.today(self) -> Weekday {
  require @days_played < day_count

  Weekday.all[@days_played]
}

// Whether this is the entry's reader, with the same book, need and alcove.
spec fn Entry.is_for(self, reader: Reader) -> Bool {
  identical(reader.ticket, Ticket { ..@ticket, due: reader.ticket.due })
}

spec fn unfinished_in(entries: [Entry], alcove: Int) -> Int {
  entries.count(entry => entry.ticket.alcove.id == alcove and not entry.is_finished())
}

pub fn Week.morning(self) -> Day {
  require not @is_over()

  // Whoever comes has a book unfinished, and just what they'd read of it.
  claim every reader in result.readers {
    any entry in @entries {
      entry.is_for(reader) and entry.bookmark == :unfinished(reader.time_read)
    }
  }

  // An alcove gets its first three unfinished readers, and no more.
  claim every i, entry in @entries {
    if not entry.is_finished() and unfinished_in(@entries[..i], entry.ticket.alcove.id) < 3 {
      any reader in result.readers { entry.is_for(reader) }
    }
  }

  claim every alcove in 0..6 {
    result.readers.count(reader => reader.ticket.alcove.id == alcove)
      == min(3, unfinished_in(@entries, alcove))
  }

  claim @leads_to(result)
  claim result.time == 0 and identical(result.weather, weather.forecast(@seed, @today()))
  claim if @days_played == 0 {
    every reader in result.readers { reader.time_read == 0 }
  }

  // A ray tells the glass that it's leaving by its id, so no two may share one.
  claim every i, glass in result.glasses { glass.id == i }

  var readers = List<Reader>()
  for at, entry in @entries {
    // The morning's list is right for the entries that have been looked at so far.
    invariant every i, done in @entries[..at] {
      if not done.is_finished() and unfinished_in(@entries[..i], done.ticket.alcove.id) < 3 {
        any reader in readers { done.is_for(reader) }
      }
    }

    invariant every alcove in 0..6 {
      readers.count(reader => reader.ticket.alcove.id == alcove)
        == min(3, unfinished_in(@entries[..at], alcove))
    }

    :unfinished(time_read) = entry.bookmark else continue
    ahead = readers.count(reader => reader.ticket.alcove.id == entry.ticket.alcove.id)
    if ahead >= readers_to_an_alcove_each_day { continue }

    // Only Monday's readers keep to a timetable.
    due = if @days_played == 0 { entry.ticket.due } else { 0 }
    readers.push(Reader(Ticket { ..entry.ticket, due }, time_read, is_first: ahead == 0))
  }

  Day.at_dawn(@vault, @glasses, weather.forecast(@seed, @today()), readers)
}

// Whether each of the day's readers has a book that this week left unfinished, and has lost no page
// of it.
pub fn Week.leads_to(self, day: Day) -> Bool {
  day.readers.all(reader => @entries.any(entry => {
    entry.ticket.book == reader.ticket.book
      and entry.bookmark is :unfinished(time_read)
      and time_read / reading.page_time <= reader.pages_read()
  }))
}

// The week once `day`, which began as its morning, has reached dusk.
pub fn Week.after(self, day: Day) -> Week {
  require not @is_over() and @leads_to(day)
  claim result.seed == @seed and result.days_played == @days_played + 1

  // Each of the day's readers has their place marked, and nobody else's bookmark moves.
  claim every i, entry in @entries {
    every reader in day.readers {
      if reader.ticket.book.title == entry.ticket.book.title {
        result.entries[i].bookmark == match reader.visit {
          :finished(at) => :finished(@today(), at)
          else => :unfinished(reader.time_read)
        }
      }
    }
  }

  claim every i, entry in @entries {
    result.entries[i].bookmark == entry.bookmark
      or any reader in day.readers { reader.ticket.book.title == entry.ticket.book.title }
  }

  // A finished book stays on the day that it was counted.
  claim every i, entry in @entries {
    if entry.is_finished() { result.entries[i].bookmark == entry.bookmark }
  }

  entries = @entries.map(entry => {
    reader = day.readers.first_where(reader => reader.ticket.book.title == entry.ticket.book.title)
      else return entry
    Entry { ..entry, bookmark: bookmark_of(reader, @today()) }
  })

  Week { ..self, days_played: @days_played + 1, entries }
}

fn bookmark_of(reader: Reader, today: Weekday) -> Bookmark {
  if reader.finished_at() is some(at) {
    :finished(today, at)
  } else {
    :unfinished(reader.time_read)
  }
}

// Whoever comes on two days running has what they'd read at dusk, and hadn't finished.
pub proof fn nothing_changes_overnight(week: Week, day: Day) {
  require not week.is_over() and week.leads_to(day) and not week.after(day).is_over()
  claim every was in day.readers {
    every now in week.after(day).morning().readers {
      if now.ticket.book.title == was.ticket.book.title {
        now.time_read == was.time_read and not was.has_finished()
      }
    }
  }
}

// What's saved of a week. The rest follows from the vault's number.
pub data SavedWeek { vault: Int, days_played: Int, bookmarks: List<Bookmark> }
pub SavedWeek is Json { is_saved = true }

pub fn Week.saved(self) -> SavedWeek {
  bookmarks = @entries.map(entry => entry.bookmark)
  SavedWeek { vault: @seed, days_played: @days_played, bookmarks }
}

// Returns none if the bookmarks don't fit the vault's list.
pub fn restore(saved: SavedWeek) -> Week? {
  claim if result is some(week) { week.saved() == saved }

  if not (0 <= saved.days_played <= day_count) or saved.bookmarks.size != readers_in_a_week {
    return none
  }

  blank = Week(saved.vault)
  entries = List.filled_by(readers_in_a_week, i => Entry {
    ..blank.entries[i],
    bookmark: saved.bookmarks[i],
  })

  if not entries.all(entry => entry.is_possible(saved.days_played)) { return none }
  Week { ..blank, days_played: saved.days_played, entries }
}

pub proof fn comes_back_as_saved(week: Week) {
  claim if restore(week.saved()) returns restored { identical(restored, some(week)) }
}

fn Entry.is_possible(self, days_played: Int) -> Bool {
  match @bookmark {
    :unfinished(time_read) =>
      0 <= time_read < @ticket.book.reading_time() and (days_played > 0 or time_read == 0)
    :finished(on, _) => Int(on) < days_played
  }
}
