import ./keeper { six_pm, tend }
import ./reading { Book, Ticket }

// A desk with `light` on its globe, whose reader, if it has one, needs 10 candles.
fn desk_with(visit: Str, light: Int) -> Desk {
  alcove = Alcove { id: 2, globe_depth: 28.0, ledge: 0.0 }
  ticket = Ticket {
    name: "Vesna",
    book: Book { title: "Salt", pages: 220 },
    candles: 10,
    alcove,
    due: 0,
  }

  reader: Reader? = match visit {
    "seated" => Reader(ticket)
    "arriving" => Reader(Ticket { ..ticket, due: 1 }).after(1, 1, 0, true)
    else => none
  }

  Desk { id: 2, alcove, reader, light }
}

// These are in hundredths of a candle.
const lights = [0, 99, 100, 199, 1099]

fn captions(visit: Str) -> List<Text> { lights.map(light => desk_with(visit, light).caption()) }

test "a globe glows from one whole candle, unless somebody is seated" {
  visit = each("nobody", "arriving")
  expect lights.map(light => desk_with(visit, light).is_glowing())
    == [false, false, true, true, true]
  expect not lights.any(light => desk_with("seated", light).is_glowing())
}

expect captions("nobody") == [
  "Empty",
  "Empty",
  "Empty, lit by 1 candle",
  "Empty, lit by 1 candle",
  "Empty, lit by 10 candles",
]

expect captions("arriving") == [
  "Will need 10 candles",
  "Will need 10 candles",
  "Will need 10, has 1 candle",
  "Will need 10, has 1 candle",
  "Will need 10, has 10 candles",
]

expect captions("seated") == [
  "Needs 10 candles",
  "Needs 10 candles",
  "Only 1 of 10 candles",
  "Only 1 of 10 candles",
  "Reading by 10 candles",
]

expect ["nobody", "arriving", "seated"].map(visit => desk_with(visit, 199).figures())
  == ["1 candle", "1/10", "1/10"]

test "at closing time, a seated reader who is far from the end has stopped, whatever their light" {
  desk = Desk { ..desk_with("seated", each(0, 199, 1099)), is_after_hours: true }
  expect desk.caption() == "Stopped for the day" and not desk.is_glowing()
}

test "at closing time, a reader on the last pages is shown to need light, and then to have it" {
  var day = six_pm(19_400)
  expect survey(day, day.legs())[0].caption() == "Needs 15 candles"
  tend(edit day, 0, 100)
  expect survey(day, day.legs())[0].caption() == "Reading by 60 candles"
}
