// One day in one vault. This is where the sun, the glass and the readers meet.
import ./glassware { Glass }
import ./masonry { Vault }
import ./optics { Leg, Obstacle, candle, light_on }
import ./reading { Reader }
import ./sun { Time }
import ./weather { Weather }

// At closing time the clock stays at 6 pm, and dusk waits for up to this many milliseconds.
const longest_overtime = 3000
type Overtime = Int where 0 <= it <= longest_overtime

// Other files may rearrange the glass, but only `advance` changes the time or a reader.
pub type Day {
  pub readonly time: Time,
  pub readonly overtime: Overtime = 0,
  pub readonly vault: Vault,
  pub readonly weather: Weather,
  pub readonly readers: List<Reader>,
  pub glasses: List<Glass>,
}
  claim @overtime == 0 or @time == 180_000
  // No two readers have the same book, so counting readers counts books.
  claim every later in 0..@readers.size {
    every earlier in 0..later {
      @readers[earlier].ticket.book.title != @readers[later].ticket.book.title
    }
  }
  // An alcove has one reader at a time, so the light on a globe is never used twice.
  claim every i, reader in @readers { reader.visit == :expected or has_turn_come(@readers, i) }
  claim every method { keeps_progress(@readers, old @readers) }
  // From 6 pm on, the clock stands still, and so does everyone who isn't on their last pages.
  claim every method {
    if old @time == 180_000 {
      @time == 180_000
        and @overtime >= old @overtime
        and others_have_stopped(@readers, old @readers)
    }
  }

// Whether nothing has changed for anyone who wasn't seated with 30 pages or fewer to go.
spec fn others_have_stopped(now: [Reader], was: [Reader]) -> Bool {
  now.size == was.size and every i, reader in was {
    (reader.visit == :seated and reader.pages_left() <= 30) or identical(now[i], reader)
  }
}

// Whether everyone who's ahead of this reader for their alcove has finished.
pub spec fn has_turn_come(readers: [Reader], index: Int) -> Bool {
  0 <= index < readers.size and every ahead in 0..index {
    readers[ahead].ticket.alcove.id != readers[index].ticket.alcove.id
      or readers[ahead].has_finished()
  }
}

// Whether everyone still has their book and all the pages that they'd read, and no book has been
// finished a second time.
pub spec fn keeps_progress(now: [Reader], was: [Reader]) -> Bool {
  now.size == was.size and every i, reader in was {
    identical(now[i].ticket, reader.ticket)
      and now[i].pages_read() >= reader.pages_read()
      and (not reader.has_finished() or now[i].visit == reader.visit)
  }
}

// Whether the two differ in nothing but where the glass is, and how it's aimed.
pub spec fn only_glass_moved(now: Day, was: Day) -> Bool {
  identical((now.time, now.vault, now.readers), (was.time, was.vault, was.readers))
    and identical((now.overtime, now.weather), (was.overtime, was.weather))
    and now.glasses.size == was.glasses.size
    and every i, glass in was.glasses { glassware.is_same_piece(now.glasses[i], glass) }
}

pub fn Day.at_dawn(
  vault: Vault,
  glasses: List<Glass>,
  weather: Weather,
  readers: List<Reader>,
) -> Day {
  proved require every later in 0..readers.size {
    every earlier in 0..later {
      readers[earlier].ticket.book.title != readers[later].ticket.book.title
    }
  }

  proved require every i, reader in readers {
    reader.visit == :expected or has_turn_come(readers, i)
  }

  claim result.time == 0 and identical((result.weather, result.readers), (weather, readers))
  claim identical((result.vault, result.glasses), (vault, glasses))

  Day { time: 0, vault, weather, readers, glasses }
}

// Whether the clock has reached 6 pm. Any time that passes from then on is closing time.
pub fn Day.is_after_hours(self) -> Bool { @time == sun.dusk }

pub fn Day.has_everyone_finished(self) -> Bool { @readers.all(reader => reader.has_finished()) }

// The readers for whom dusk waits. There are none before 6 pm.
pub fn Day.stragglers(self) -> List<Reader> {
  if not @is_after_hours() or @overtime == longest_overtime { return [] }
  @readers.filter(reader => reader.is_on_last_pages())
}

pub fn Day.is_over(self) -> Bool {
  spec is_anyone_near_the_end = any reader in @readers {
    reader.visit == :seated and reader.pages_left() <= 30
  }

  claim result
    == ((@time == 180_000 and (@overtime == 3000 or not is_anyone_near_the_end))
      or every reader in @readers { reader.pages_left() == 0 })

  // Dusk is never more than three seconds late.
  claim @age() <= 183_000 and (result or @age() < 183_000)

  (@is_after_hours() and @stragglers().is_empty()) or @has_everyone_finished()
}

// The milliseconds that have been played since dawn, closing time included.
pub fn Day.age(self) -> Int { @time + @overtime }

// How far all of the day's readers have got, counting what they'd read on earlier days.
pub fn Day.pages_read(self) -> Int { @readers.sum(reader => reader.pages_read()) }

// The candles that the sun gives at this moment, clouds included.
pub fn Day.sunlight(self) -> Size { @weather.candles(@time) }

fn Day.bodies(self) -> List<Obstacle> {
  @readers.flat_map(reader => reader.body(@time)).map(shape => Obstacle { shape, surface: :body })
}

// Whether this is part of the vault, of a reader or of a hung glass. Nothing else stops light.
spec fn is_solid(obstacle: Obstacle, day: Day) -> Bool {
  (any built in day.vault.obstacles() { identical(obstacle, built) })
    or (any glass in day.glasses { identical(some(obstacle), glass.obstacle()) })
    or any reader in day.readers {
      any shape in reader.body(day.time) { identical(obstacle, Obstacle { shape, surface: :body }) }
    }
}

// Everything that light can meet at this moment.
fn Day.scene(self) -> List<Obstacle> {
  claim every obstacle in result { is_solid(obstacle, self) }

  @vault.obstacles() + @bodies() + @glasses.filter_map(glass => glass.obstacle())
}

// Every ray of light in the vault at this moment.
pub fn Day.legs(self) -> List<Leg> {
  // No light is made, and none vanishes unless it's too faint or has bounced too often.
  claim result.sum(leg => leg.landed()) <= @sunlight() * candle
  claim result.sum(leg => leg.landed()) + result.sum(leg => optics.dropped(leg))
    == @sunlight() * candle

  // No ray goes through stone, a globe, a reader or a glass.
  claim every leg in result { optics.is_unobstructed(leg, @vault.obstacles()) }
  claim every leg in result {
    every reader in @readers {
      every shape in reader.body(@time) { not optics.crosses(leg, shape) }
    }
  }

  claim every leg in result {
    every glass in @glasses {
      if glass.obstacle() is some(hung) and leg.ray.leaving != glass.id {
        not optics.crosses(leg, hung.shape)
      }
    }
  }

  // No ray stops or starts in thin air.
  claim every leg in result { optics.meets_its_end(leg, @scene()) }
  claim every leg in result {
    (any ray in sun.beam(@time, @sunlight()) { identical(leg.ray, ray) })
      or optics.is_relayed(leg.ray, result, @scene())
  }

  optics.trace_rays(sun.beam(@time, @sunlight()), @scene())
}

// However the glass is set, the six globes together get no more than the sun gives.
pub proof fn globes_share_one_sun(day: Day) {
  claim on_all_globes(day.legs()) <= day.sunlight() * candle
  claim on_all_globes(day.legs()) <= sun.candles(day.time) * candle
  claim every hour in day.weather.cloudy_hours {
    if 15_000 * hour <= day.time < 15_000 * (hour + 1) {
      2 * on_all_globes(day.legs()) <= sun.candles(day.time) * candle
    }
  }

  no_leg_counts_twice(day.legs())
}

spec fn on_all_globes(legs: [Leg]) -> Int {
  light_on(legs, 0)
    + light_on(legs, 1)
    + light_on(legs, 2)
    + light_on(legs, 3)
    + light_on(legs, 4)
    + light_on(legs, 5)
}

proof fn no_leg_counts_twice(legs: [Leg]) {
  claim on_all_globes(legs) <= legs.sum(leg => leg.landed())

  if legs.size > 0 { no_leg_counts_twice(legs[..legs.size - 1]) }
}

// The reader who is in an alcove, or on the way to it.
pub fn Day.reader_in(self, alcove: Int) -> Reader? {
  @readers.first_where(reader => reader.holds(alcove))
}

// The first of an alcove's readers who has yet to set out today.
pub fn Day.next_reader(self, alcove: Int) -> Reader? {
  @readers.first_where(reader => reader.ticket.alcove.id == alcove and reader.visit == :expected)
}

// An alcove's readers take their turns in order.
fn Day.is_next_in_line(self, index: Int) -> Bool {
  alcove = @readers[index].ticket.alcove.id
  @readers[..index].all(earlier => earlier.ticket.alcove.id != alcove or earlier.has_finished())
}

// How many of the next `milliseconds` can pass in one step. It ends at a cloud's edge, or at 6 pm.
pub fn Day.steady_for(self, milliseconds: Size) -> Size {
  claim result <= milliseconds and (result > 0 or milliseconds == 0)
  claim @is_one_step(result)

  if @is_after_hours() { return milliseconds }
  @weather.steady_for(@time, min(milliseconds, sun.dusk - @time))
}

pub spec fn Day.is_one_step(self, milliseconds: Int) -> Bool {
  @time == 180_000 or (@time + milliseconds <= 180_000 and @weather.is_steady(@time, milliseconds))
}

// Lets some milliseconds pass, under the light as it is now. A step that begins before 6 pm goes no
// further than that, and the steps after it are closing time.
pub fn Day.advance(edit self, milliseconds: Size) {
  spec is_after_hours = old @time == 180_000
  claim @time == min(old @time + milliseconds, sun.dusk)
  claim @overtime == if is_after_hours { min(old @overtime + milliseconds, 3000) } else { 0 }
  claim identical((@vault, @weather), old (@vault, @weather))
  claim @readers.size == old @readers.size
  claim every i, was in old @readers { identical(@readers[i].ticket, was.ticket) }

  // The traced rays alone decide who reads, though after 6 pm it's only the last 30 pages.
  claim every i, was in old @readers {
    if was.visit == :seated
        and light_on(old @legs(), was.ticket.alcove.id) >= was.ticket.candles * candle
        and (not is_after_hours or was.pages_left() <= 30) {
      @readers[i].time_read
        == min(was.time_read + @age() - old @age(), was.ticket.book.reading_time())
    } else {
      @readers[i].time_read == was.time_read
    }
  }

  // Dusk never comes on a reader who had time for their last pages, so long as they're kept lit.
  claim every i, was in old @readers {
    if is_after_hours
        and can_finish_in_time(was, old @overtime)
        and light_on(old @legs(), was.ticket.alcove.id) >= was.ticket.candles * candle {
      @readers[i].visit == :finished(180_000)
        or (can_finish_in_time(@readers[i], @overtime) and not @is_over())
    }
  }

  // No page is lost, and no book is finished a second time.
  claim every i, was in old @readers { @readers[i].pages_read() >= was.pages_read() }
  claim every i, was in old @readers {
    if was.has_finished() { @readers[i].visit == was.visit }
  }

  // A reader sets out once they're due and their turn has come, and sits down nine seconds later.
  // Nobody does either after 6 pm.
  claim every i, was in old @readers {
    if was.visit == :expected {
      @readers[i].visit
        == if not is_after_hours and @time >= was.ticket.due and has_turn_come(old @readers, i) {
          :arriving(@time)
        } else {
          :expected
        }
    }
  }

  claim every i, was in old @readers {
    if was.visit is :arriving(since) {
      @readers[i].visit
        == if not is_after_hours and @time - since >= 9000 { :seated } else { was.visit }
    }
  }

  // Nobody leaves their seat with a book unfinished.
  claim every i, was in old @readers {
    if was.visit == :seated {
      @readers[i].visit == :seated or @readers[i].visit == :finished(@time)
    }
  }

  // Every mirror and pane slips.
  claim @glasses.size == old @glasses.size
  claim every i, was in old @glasses {
    glassware.has_slipped(@glasses[i], was, @age() - old @age())
  }

  age_before = @age()
  if @is_after_hours() { @advance_after_hours(milliseconds) } else { @advance_by_day(milliseconds) }

  elapsed = @age() - age_before
  for edit glass in @glasses { glass.slip_for(elapsed) }
}

fn Day.advance_by_day(edit self, milliseconds: Size) {
  proved require @time < 180_000

  elapsed = min(milliseconds, sun.dusk - @time)
  (now, legs) = (@time + elapsed, @legs())
  @readers = List.filled_by(@readers.size, i => {
    light = light_on(legs, @readers[i].ticket.alcove.id)
    @readers[i].after(elapsed, now, light, @is_next_in_line(i))
  })

  @time = now
}

fn Day.advance_after_hours(edit self, milliseconds: Size) {
  proved require @time == 180_000

  elapsed = min(milliseconds, longest_overtime - @overtime)
  (overtime, legs) = (@overtime + elapsed, @legs())
  @readers = @readers.map(reader => {
    reader.after_hours(elapsed, overtime, light_on(legs, reader.ticket.alcove.id))
  })

  @overtime = overtime
}

spec fn can_finish_in_time(reader: Reader, overtime: Int) -> Bool {
  reader.visit == :seated
    and reader.ticket.book.reading_time() - reader.time_read <= 3000 - overtime
}

// Three seconds are enough for everyone whom dusk waits for at 6 pm.
pub proof fn last_pages_fit(reader: Reader) {
  claim if reader.is_on_last_pages() { can_finish_in_time(reader, 0) }
}

// The readers who have finished their books, each once, from the first to finish.
pub fn Day.tally(self) -> List<Reader> {
  claim is_permutation(result, @readers.filter(reader => reader.has_finished()))
  claim result.size == @readers.count(reader => reader.pages_read() == reader.ticket.book.pages)

  finished = @readers.filter(reader => reader.has_finished())
  finished.sorted_by(reader => reader.finishing_order())
}
