// Her seat is at (100, 370), and her door at (690, 370).
fn ada(due: Int) -> Reader {
  alcove = Alcove { id: 0, globe_depth: 18.0, ledge: 0.0 }
  Reader(Ticket { name: "Ada", book: Book { title: "Moths", pages: 30 }, candles: 20, alcove, due })
}

test "a reader needs all of the light that they asked for, and more doesn't hurry them" {
  pages = [0, 1999, 2000, 9000].map(light => ada(0).after(1000, 1000, light, false).pages_read())
  expect pages == [0, 0, 10, 10]
}

test "a reader keeps their place through the dark, and finishes once" {
  in_the_dark = ada(0).after(2950, 2950, 2000, false).after(60_000, 62_950, 0, false)
  expect in_the_dark.pages_read() == 29 and not in_the_dark.has_finished()
  done = in_the_dark.after(50, 63_000, 2000, false).after(1000, 64_000, 2000, true)
  expect done.pages_read() == 30 and done.finished_at() == 63_000
}

test "a reader comes in once they're due and their alcove is free" {
  expect ada(500).after(100, 400, 0, true).visit == :expected
  expect ada(500).after(100, 500, 0, false).visit == :expected
  expect ada(500).after(100, 500, 0, true).visit == :arriving(500)
}

test "a reader walks in without reading, and walks out again when they've finished" {
  arriving = ada(500).after(500, 500, 0, true).after(4500, 5000, 9000, false)
  expect arriving.walker(5000) == Walker { feet: point(395.0, 370.0), facing: -1.0 }
  seated = arriving.after(4500, 9500, 9000, false)
  expect seated.walker(9500) is none and seated.pages_read() == 0

  leaving = seated.after(3000, 12_500, 9000, false)
  expect leaving.walker(12_500) == Walker { feet: point(100.0, 370.0), facing: 1.0 }
  expect leaving.walker(21_500) is none
}

test "only a reader who is in the vault has a body" {
  expect ada(500).body(0).is_empty()
  expect ada(0).body(0).has(:disc(point(100.0, 317.0), 11.0))
}

// How near to `feet` a level ray gets, at some height above them. It comes from the right if `side`
// is 1, and from the left if it's -1.
fn reach(body: [Shape], feet: Vector, height: F64, side: F64) -> F64? {
  start = feet + point(100.0 * side, -height)
  met = body.filter_map(shape => shape.distance_along(start, point(-side, 0.0)))
  (100.0 - try met.min()).round_to(1)
}

test "a seated reader stops light with their knees, back, chest and head, on either side" {
  (id, seat, front) = each((0, point(100.0, 370.0), 1.0), (1, point(900.0, 370.0), -1.0))
  alcove = Alcove { id, globe_depth: 18.0, ledge: 0.0 }
  body = Reader(Ticket { ..ada(0).ticket, alcove }).body(0)
  heights = [13.0, 30.0, 53.0, 64.1]
  expect heights.map(height => reach(body, seat, height, front)) == [24.0, 10.5, 11.0, none]
  expect heights.map(height => reach(body, seat, height, -front)) == [12.3, 10.5, 11.0, none]
}

test "a walker stops light from hem to hood, all the way in and all the way out" {
  arriving = ada(3000).after(3000, 3000, 0, true)
  leaving = ada(0).after(3000, 3000, 2000, false)
  (now, walked) = each((3000, 0.0), (5250, 147.5), (11_991, 589.41))
  (reader, x) = each((arriving, 690.0 - walked), (leaving, 100.0 + walked))
  (body, feet, side) = (reader.body(now), point(x, 370.0), each(1.0, -1.0))
  expect [0.1, 28.0, 65.0, 76.1].map(height => reach(body, feet, height, side))
    == [15.0, 12.0, 11.0, none]
  for height in 1..76 { expect reach(body, feet, F64(height), side) is not none }
}
