import codec
import random
import sha256
import ./keeper { monday, short_monday, tend, wait_for_dusk }
import ./masonry { AlcoveId }

fn names_in(day: Day, alcove: Int) -> List<Text> {
  day.readers.filter(reader => reader.ticket.alcove.id == alcove).map(reader => reader.ticket.name)
}

test "a week has 36 different readers and books, six to an alcove" (seed: u16) {
  tickets = Week(seed).entries.map(entry => entry.ticket)
  expect tickets.size == 36
  expect Set.of(tickets.map(ticket => ticket.name)).size == 36
  expect Set.of(tickets.map(ticket => ticket.book.title)).size == 36
  for alcove in 0..6 {
    expect tickets.count(ticket => ticket.alcove.id == alcove) == 6
  }

  expect tickets.all(ticket => 10 <= ticket.candles <= 40 and 120 <= ticket.book.pages <= 228)
}

test "a week's Monday is the day that the vault has always had" (seed: u16) {
  var rng = random.new(seed)
  vault = masonry.carve(edit rng)
  readers = roster.tickets(edit rng, vault, :first).map(ticket => Reader(ticket))
  glasses = glassware.full_set(edit rng)
  expect monday(seed) == Day.at_dawn(vault, glasses, weather.Weather {}, readers)
}

// A saved week means nothing unless its vault's list stays the same.
expect Week(1).entries.filter(entry => entry.ticket.alcove.id == 0).map(entry => entry.ticket.name)
  == ["Wim", "Hugo", "Yara", "Xena", "Dalia", "Oren"]

// All that a vault's number decides, written out.
fn describe(seed: Int) -> Text {
  week = Week(seed)
  day = week.morning()
  alcoves = day.vault.alcoves.map(it => "{it.id} {it.globe_depth} {it.ledge}")
  pier = "{day.vault.pier_top.x} {day.vault.pier_top.y}"
  glasses = day.glasses.map(it => "{it.id} {it.silvering.name} {it.slip.to_fixed(12)} {it.angle}")
  readers = week.entries.map(entry => entry.ticket).map(it => {
    "{it.name} {it.book.title} {it.book.pages} {it.candles} {it.alcove.id} {it.due} {it.hue}"
  })

  clouds = Weekday.all.map(weekday => weather.forecast(seed, weekday).words())
  (alcoves + [pier] + glasses + readers + clouds).join("\n")
}

test "a hundred vaults and the last one have the alcoves, glass, readers and clouds they always had" {
  vaults = List.filled_by(100, i => i + 1) + [4_294_967_295]
  expect codec.hex(sha256.sha256(vaults.map(seed => describe(seed)).join("\n")))
    == "8a9723cae8dcabb89285dfd0ba16d96c7d49342a538a406ffcb8c77d3b07a317"
}

test "on Tuesday, each alcove's first unfinished reader is seated, with all that they'd read" {
  week = Week(1).after(short_monday())
  day = week.morning()
  expect week.today() == :tuesday and week.books() == 1 and day.readers.size == 18
  expect List.filled_by(6, alcove => day.reader_in(alcove)?.ticket.name else "")
    == ["Wim", "Cleo", "Vesna", "Farid", "Pim", "Odile"]
  expect day.readers.count(reader => reader.visit == :seated) == 6
  expect names_in(day, 0) == ["Wim", "Hugo", "Yara"] and names_in(day, 1)[..2] == ["Cleo", "Jun"]
  expect day.readers[0].time_read == 22_250
  expect day.time == 0 and day.glasses == monday(1).glasses
}

test "from Tuesday, a reader sets out as soon as the one ahead finishes" {
  var day = Week(1).after(short_monday()).morning()
  tend(edit day, 0, 150)
  expect day.tally().map(reader => reader.ticket.name) == ["Wim"]
  day.advance(1)
  expect day.reader_in(0)?.ticket.name == "Hugo" and day.reader_in(0)?.visit == :arriving(151)
  day.advance(9000)
  expect day.reader_in(0)?.visit == :seated
}

test "in Tuesday's cloudy hour alone, the sun gives half, and the rays carry just that much" {
  var day = Week(1).after(short_monday()).morning()
  [cloudy_hour] = copy day.weather.cloudy_hours else panic("Tuesday has one cloudy hour")
  clear = [103, 116, 125, 129, 129, 125, 116, 103]
  cloudy = [51, 58, 62, 64, 64, 62, 58, 51]
  for i in 0..8 {
    day.advance((2 + i) * 15_000 + 7500 - day.time)
    candles = if 2 + i == cloudy_hour { cloudy[i] } else { clear[i] }
    expect day.sunlight() == candles
    expect day.legs().filter(leg => leg.ray.leaving is none).sum(leg => leg.ray.light)
      == 100 * candles
  }
}

type Plan = List<(AlcoveId, u8)> where it.size <= 3

test "whatever is lit, each morning agrees with a plain list of what everyone has read" (
  seed: u8,
  plans: [Plan; 5],
) {
  set_time_limit(2m)
  var week = Week(seed), read = Map<Text, Int>(), finished = List<Text>()
  tickets = week.entries.map(entry => entry.ticket)
  for plan in plans {
    expect not week.is_over()
    today = week.today()
    var day = week.morning()
    for alcove in 0..6 {
      left = tickets.filter(ticket => ticket.alcove.id == alcove and not finished.has(ticket.name))
      expect names_in(day, alcove) == left[..min(3, left.size)].map(ticket => ticket.name)
    }

    for reader in day.readers {
      (name, book, candles) = (reader.ticket.name, reader.ticket.book, reader.ticket.candles)
      expect reader.time_read == (read.get(name) else 0)
      expect tickets.any(it => it.name == name and it.book == book and it.candles == candles)
    }

    for (alcove, time) in plan { tend(edit day, alcove, 30_000 + 217 * Int(time)) }
    wait_for_dusk(edit day)
    for reader in day.readers {
      read[reader.ticket.name] = reader.time_read
      if reader.pages_left() == 0 { finished.push(reader.ticket.name) }
    }

    for alcove in 0..6 {
      expect week.left_in(alcove, day.tally())
        == tickets.count(ticket => ticket.alcove.id == alcove and not finished.has(ticket.name))
    }

    week = week.after(day)
    expect week.books_on(today) == day.tally().size
    expect week.books() == finished.size and Set.of(finished).size == finished.size
  }

  expect week.outcome() == :short(finished.size)
}

test "a keeper who never lets the beam idle finishes the week, which ends with its last book" {
  set_time_limit(2m)
  var week = Week(each(1..=3)), day = week.morning()
  while not week.is_over() {
    day = week.morning()
    while not day.is_over() {
      seated = day.readers.filter(reader => reader.visit == :seated)
      tend(edit day, seated.min_by(reader => reader.pages_left())?.ticket.alcove.id else 0, 1000)
    }

    week = week.after(day)
  }

  expect week.outcome() == :full(Weekday.all[week.days_played - 1], day.time)
  expect day.time < 180_000 and Weekday.all.sum(weekday => week.books_on(weekday)) == 36
}
