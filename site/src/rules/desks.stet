// How things stand in each alcove, in the figures and words that the page shows.
import ./daylight { Day }
import ./masonry { Alcove }
import ./optics { Leg, candle, light_on }
import ./reading { Reader }

pub type Status = vacant | arriving | dark | dim | reading | stopped

pub data Desk {
  key id: Int,
  alcove: Alcove,
  reader: Reader?,
  light: Int,
  is_after_hours: Bool = false,
}

pub fn survey(day: Day, legs: [Leg]) -> List<Desk> {
  claim result.size == day.vault.alcoves.size
  claim every i, alcove in day.vault.alcoves {
    identical(result[i].alcove, alcove) and result[i].light == light_on(legs, alcove.id)
  }

  claim every desk in result { desk.is_after_hours == (day.time == 180_000) }
  claim every desk in result {
    if desk.reader is some(reader) {
      reader.ticket.alcove.id == desk.alcove.id and reader.visit is :arriving(_) | :seated
    }
  }

  // Whoever is in an alcove, or on the way to it, is the one who's shown there.
  claim every desk in result {
    every reader in day.readers {
      if reader.ticket.alcove.id == desk.alcove.id and reader.visit is :arriving(_) | :seated {
        identical(desk.reader, some(reader))
      }
    }
  }

  day.vault.alcoves.map(alcove => {
    Desk {
      id: alcove.id,
      alcove,
      reader: day.reader_in(alcove.id),
      light: light_on(legs, alcove.id),
      is_after_hours: day.is_after_hours(),
    }
  })
}

pub fn Desk.candles(self) -> Int {
  claim if @light >= 0 { 100 * result <= @light < 100 * (result + 1) }

  @light / candle
}

pub fn Desk.status(self) -> Status {
  // The whole candles that are shown never disagree with whether someone can read. After 6 pm,
  // only those on their last pages can.
  claim (result == :reading)
    == (@reader is some(reader)
      and reader.visit == :seated
      and @candles() >= reader.ticket.candles
      and (not @is_after_hours or reader.pages_left() <= 30))

  reader = @reader else return :vacant
  if reader.visit != :seated { return :arriving }
  if @is_after_hours and not reader.is_on_last_pages() { return :stopped }
  if reader.can_read_by(@light) { return :reading }
  if @candles() == 0 { :dark } else { :dim }
}

// Whether the globe shows light that nobody is seated to use.
pub fn Desk.is_glowing(self) -> Bool {
  claim result == (@light >= 100 and not (@reader is some(reader) and reader.visit == :seated))

  @status() is :vacant | :arriving and @candles() >= 1
}

pub fn Desk.caption(self) -> Text {
  needed = @reader?.ticket.candles else 0
  match @status() {
    :vacant if @is_glowing() => "Empty, lit by {@candles().with_noun("candle", "candles")}"
    :vacant => "Empty"
    :arriving if @is_glowing() =>
      "Will need {needed}, has {@candles().with_noun("candle", "candles")}"
    :arriving => "Will need {needed} candles"
    :dark => "Needs {needed} candles"
    :dim => "Only {@candles()} of {needed} candles"
    :reading => "Reading by {@candles()} candles"
    :stopped => "Stopped for the day"
  }
}

// The caption where there's no room for its words: the candles that a reader has, and needs.
pub fn Desk.figures(self) -> Text {
  reader = @reader else return @candles().with_noun("candle", "candles")
  "{@candles()}/{reader.ticket.candles}"
}
