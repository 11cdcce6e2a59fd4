// A reader walks in, sits by a globe, reads while it is bright enough, and leaves.
import ./geometry { Shape, Vector, edges_around, point }
import ./masonry { Alcove }
import ./optics { candle }
import ./sun { Time }

// A page takes this many milliseconds, however much light there is to spare.
pub const page_time = 100

// The walk between a door and a seat.
pub const walk_time = 9000

// Whoever is seated at 6 pm with no more than this many pages to go may read on.
const last_pages = 30

pub data Book { title: Text, pages: u16 } where pages > 0

pub fn Book.reading_time(self) -> Int { Int(@pages) * page_time }

// Who a reader is, and what they've come for.
pub data Ticket {
  name: Text,
  book: Book,
  candles: Int,  // The least light that they can read by.
  alcove: Alcove,
  due: Int,      // They won't arrive before this time.
  hue: Int = 0,  // The color of their robe, and of their book's spine.
} where candles > 0

pub type Visit = expected | arriving(since: Time) | seated | finished(at: Time)

pub type Reader {
  pub readonly ticket: Ticket,
  pub readonly visit: Visit,
  pub readonly time_read: Int,
  finished_late_by: Int = 0,  // How long after 6 pm they finished. Only `finishing_order` uses it.
}
  claim 0 <= @time_read <= @ticket.book.reading_time()
  // A book counts as finished just when its last page has been read.
  claim (@visit is :finished(_)) == (@time_read == @ticket.book.reading_time())

// Those who are due at dawn, and first in line for their alcove, are already in their seats.
pub fn Reader.new(ticket: Ticket, time_read: Int = 0, is_first: Bool = true) -> Reader {
  require 0 <= time_read < ticket.book.reading_time()

  Reader {
    ticket,
    visit: if ticket.due == 0 and is_first { :seated } else { :expected },
    time_read,
  }
}

pub fn Reader.pages_read(self) -> Int {
  claim 100 * result <= @time_read < 100 * (result + 1)

  @time_read / page_time
}

pub fn Reader.pages_left(self) -> Int { @ticket.book.pages - @pages_read() }
pub fn Reader.has_finished(self) -> Bool { @visit is :finished(_) }

pub fn Reader.finished_at(self) -> Time? {
  if @visit is :finished(at) { at } else { none }
}

// This is lower for whoever finished first. All of closing time is 6:00 pm on the clock, so
// `finished_at` alone can't tell its books apart.
pub fn Reader.finishing_order(self) -> Int { (@finished_at() else 0) + @finished_late_by }

pub fn Reader.is_on_last_pages(self) -> Bool {
  claim result == (@visit == :seated and Int(@ticket.book.pages) - @pages_read() <= 30)

  @visit == :seated and @pages_left() <= last_pages
}

pub fn Reader.holds(self, alcove: Int) -> Bool {
  @ticket.alcove.id == alcove and @visit is :arriving(_) | :seated
}

pub fn Reader.can_read_by(self, light: Int) -> Bool {
  @visit == :seated and light >= @ticket.candles * candle
}

// The reader at `now`, after `elapsed` more milliseconds with `light` on their alcove's globe.
pub fn Reader.after(self, elapsed: Size, now: Time, light: Int, is_alcove_free: Bool) -> Reader {
  claim identical(result.ticket, @ticket)
  claim if @visit == :seated and light >= @ticket.candles * candle {
    result.time_read == min(@time_read + elapsed, @ticket.book.pages * page_time)
  } else {
    result.time_read == @time_read
  }

  claim if @has_finished() { result.visit == @visit }

  // Nobody gives up, and nobody comes in while their alcove is taken.
  claim if @visit == :seated { result.visit == :seated or result.visit == :finished(now) }
  claim if @visit is :arriving(_) { result.visit == @visit or result.visit == :seated }
  claim if @visit == :expected {
    result.visit == if is_alcove_free and now >= @ticket.due { :arriving(now) } else { :expected }
  }

  match @visit {
    :expected if is_alcove_free and now >= @ticket.due => Reader { ..self, visit: :arriving(now) }
    :arriving(since) if now - since >= walk_time => Reader { ..self, visit: :seated }
    :seated => @after_reading(elapsed, now, light)
    else => self
  }
}

// The same at closing time, where the step ends `overtime` milliseconds after 6 pm.
pub fn Reader.after_hours(self, elapsed: Size, overtime: Int, light: Int) -> Reader {
  if not @is_on_last_pages() { return self }
  reader = @after_reading(elapsed, sun.dusk, light)
  if reader.has_finished() { Reader { ..reader, finished_late_by: overtime } } else { reader }
}

fn Reader.after_reading(self, elapsed: Size, now: Time, light: Int) -> Reader {
  if not @can_read_by(light) { return self }
  time_read = min(@time_read + elapsed, @ticket.book.reading_time())
  is_done = time_read == @ticket.book.reading_time()
  Reader { ..self, time_read, visit: if is_done { :finished(now) } else { :seated } }
}

// A reader who is on their feet. `facing` is 1 for right and -1 for left.
pub data Walker { feet: Vector, facing: F64 }

pub fn Reader.walker(self, now: Time) -> Walker? {
  (door, seat) = (@ticket.alcove.door(), @ticket.alcove.seat())
  match @visit {
    :arriving(since) => walking(door, seat, now - since)
    :finished(at) if now - at < walk_time => walking(seat, door, now - at)
    else => none
  }
}

fn walking(from: Vector, to: Vector, elapsed: Int) -> Walker {
  Walker {
    feet: from + (to - from) * (F64(elapsed) / F64(walk_time)),
    facing: (to.x - from.x).sign(),
  }
}

// A walker's outline, measured from their feet.
pub const robe = [point(-15.0, 0.0), point(-9.0, -56.0), point(9.0, -56.0), point(15.0, 0.0)]
pub const head = point(0.0, -65.0)
pub const head_radius = 11.0

// Someone who sits is this much shorter.
pub const sitting_drop = point(0.0, 12.0)

// The shapes with which the reader stops light, whether walking or sitting.
pub fn Reader.body(self, now: Time) -> List<Shape> {
  if @visit == :seated {
    seat = @ticket.alcove.seat()
    knees = Shape.disc(seat - point(12.0 * @ticket.alcove.inward(), 13.0), 12.0)
    return outline(seat + sitting_drop) + [knees]
  }

  if @walker(now) is some(walker) { outline(walker.feet) } else { [] }
}

fn outline(feet: Vector) -> List<Shape> {
  edges_around(robe.map(corner => feet + corner)) + [Shape.disc(feet + head, head_radius)]
}
