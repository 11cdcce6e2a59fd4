// Her seat is at (100, 370), and her door at (690, 370).
fn ada(due: Int) -> Reader {
  alcove = Alcove { id: 0, globe_depth: 18.0, ledge: 0.0 }
  Reader(Ticket { name: "Ada", book: Book { title: "Moths", pages: 30 }, candles: 20, alcove, due })
}

test "a reader needs all of the light that they asked for, and more doesn't hurry them" {
  pages = [0, 1999, 2000, 9000].map(light => ada(0).after(1000, 1000, light, false).pages_read())
  expect pages == [0, 0, 10, 10]
}

test "a reader keeps their place through the dark, and finishes once" {
  in_the_dark = ada(0).after(2950, 2950, 2000, false).after(60_000, 62_950, 0, false)
  expect in_the_dark.pages_read() == 29 and not in_the_dark.has_finished()
  done = in_the_dark.after(50, 63_000, 2000, false).after(1000, 64_000, 2000, true)
  expect done.pages_read() == 30 and done.finished_at() == 63_000
}

test "a reader comes in once they're due and their alcove is free" {
  expect ada(500).after(100, 400, 0, true).visit == :expected
  expect ada(500).after(100, 500, 0, false).visit == :expected
  expect ada(500).after(100, 500, 0, true).visit == :arriving(500)
}

test "a reader walks in without reading, and walks out again when they've finished" {
  arriving = ada(500).after(500, 500, 0, true).after(4500, 5000, 9000, false)
  expect arriving.walker(5000) == Walker { feet: point(395.0, 370.0), facing: -1.0 }
  seated = arriving.after(4500, 9500, 9000, false)
  expect seated.walker(9500) is none and seated.pages_read() == 0

  leaving = seated.after(3000, 12_500, 9000, false)
  expect leaving.walker(12_500) == Walker { feet: point(100.0, 370.0), facing: 1.0 }
  expect leaving.walker(21_500) is none
}

test "only a reader who is in the vault has a body" {
  expect ada(500).body(0).is_empty()
  expect ada(0).body(0).has(:disc(point(100.0, 317.0), 11.0))
}
