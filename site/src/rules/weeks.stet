// One week in one vault, as it stands overnight: who is on the list, and how far each has read.
import json { Json }
import random
import ./daylight { Day }
import ./outcomes { Outcome }
import ./reading { Reader, Ticket }
import ./roster { reader_count }
import ./sun { Time }
import ./weather
import ./weekdays { Weekday, day_count }

const readers_to_an_alcove_each_day = 3

pub type Bookmark = unfinished(time_read: Int) | finished(on: Weekday, at: Time)
pub Bookmark is Json

pub data Entry { ticket: Ticket, bookmark: Bookmark }

pub fn Entry.is_finished(self) -> Bool { @bookmark is :finished(_, _) }

fn Entry.finish(self) -> (Weekday, Time)? {
  if @bookmark is :finished(on, at) { (on, at) } else { none }
}

// An alcove's entries are in the order in which its readers come.
pub type Week {
  pub readonly seed: Int,
  pub readonly days_played: Int,
  pub readonly entries: List<Entry>,
}

pub fn Week.new(seed: Int) -> Week {
  monday = Day(seed)

  // Each day has one of the seed's streams, and this is the next, so Monday's is left alone.
  var rng = random.stream(seed, day_count)
  tickets =
    monday.readers.map(reader => reader.ticket) + roster.later_tickets(edit rng, monday.vault)
  entries = tickets.map(ticket => Entry { ticket, bookmark: :unfinished(0) })
  Week { seed, days_played: 0, entries }
}

pub fn Week.books(self) -> Int { @entries.count(entry => entry.is_finished()) }
pub fn Week.is_over(self) -> Bool { @books() == reader_count or @days_played == day_count }

pub fn Week.books_on(self, weekday: Weekday) -> Int {
  @entries.count(entry => entry.bookmark is :finished(on, _) and on == weekday)
}

// Returns none until the week is over.
pub fn Week.outcome(self) -> Outcome? {
  if not @is_over() { return none }
  if @books() < reader_count { return :short(@books()) }

  finishes = @entries.filter_map(entry => entry.finish())
  (on, at) = finishes.max_by(((on, at)) => (Int(on), at)) else panic("a full week has books")
  :full(on, at)
}

// How many of an alcove's readers have yet to finish, once today's `tally` is counted.
pub fn Week.left_in(self, alcove: Int, tally: [Reader]) -> Int {
  @entries.count(entry => entry.ticket.alcove.id == alcove and not entry.is_finished())
    - tally.count(reader => reader.ticket.alcove.id == alcove)
}

// The first day that hasn't reached dusk.
pub fn Week.today(self) -> Weekday {
  require @days_played < day_count

  Weekday.all[@days_played]
}

pub fn Week.morning(self) -> Day {
  require not @is_over()

  var readers = List<Reader>()
  for entry in @entries {
    :unfinished(time_read) = entry.bookmark else continue
    ahead = readers.count(reader => reader.ticket.alcove.id == entry.ticket.alcove.id)
    if ahead >= readers_to_an_alcove_each_day { continue }

    // Only Monday's readers keep to a timetable.
    due = if @days_played == 0 { entry.ticket.due } else { 0 }
    readers.push(Reader(Ticket { ..entry.ticket, due }, time_read, is_first: ahead == 0))
  }

  Day.at_dawn(@seed, weather.forecast(@seed, @today()), readers)
}

// The week once `day`, which began as its morning, has reached dusk.
pub fn Week.after(self, day: Day) -> Week {
  require not @is_over()

  entries = @entries.map(entry => {
    reader = day.readers.first_where(reader => reader.ticket.book.title == entry.ticket.book.title)
      else return entry
    Entry { ..entry, bookmark: bookmark_of(reader, @today()) }
  })

  Week { seed: @seed, days_played: @days_played + 1, entries }
}

fn bookmark_of(reader: Reader, today: Weekday) -> Bookmark {
  if reader.finished_at() is some(at) {
    :finished(today, at)
  } else {
    :unfinished(reader.time_read)
  }
}

// What's saved of a week. The rest follows from the vault's number.
pub data SavedWeek { vault: Int, days_played: Int, bookmarks: List<Bookmark> }
pub SavedWeek is Json

pub fn Week.saved(self) -> SavedWeek {
  bookmarks = @entries.map(entry => entry.bookmark)
  SavedWeek { vault: @seed, days_played: @days_played, bookmarks }
}

// Returns none if the bookmarks don't fit the vault's list.
pub fn restore(saved: SavedWeek) -> Week? {
  if not (0 <= saved.days_played <= day_count) or saved.bookmarks.size != reader_count {
    return none
  }

  blank = Week(saved.vault)
  entries =
    List.filled_by(reader_count, i => Entry { ..blank.entries[i], bookmark: saved.bookmarks[i] })
  if not entries.all(entry => entry.is_possible(saved.days_played)) { return none }
  Week { seed: saved.vault, days_played: saved.days_played, entries }
}

fn Entry.is_possible(self, days_played: Int) -> Bool {
  match @bookmark {
    :unfinished(time_read) =>
      0 <= time_read < @ticket.book.reading_time() and (days_played > 0 or time_read == 0)
    :finished(on, _) => Int(on) < days_played
  }
}
