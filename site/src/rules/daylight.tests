import ./geometry { point }

// The first mirror is set to throw the dawn on the upper left globe.
fn lit_day(seed: Int) -> Day {
  var day = Day(seed)
  edit mirror = day.glasses[0]
  mirror.hang(point(547.0, 262.0))
  mirror.angle = (72.0 + (day.vault.alcoves[0].globe() - mirror.center()).degrees()) / 2.0
  day
}

fn run(edit day: Day, seconds: Int) {
  for _ in 0..seconds * 4 { day.advance(250) }
}

test "a day begins with the whole beam on one mirror, and nobody lit" (seed: u16) {
  legs = Day(seed).legs()
  expect legs.count(leg => leg.end == :glass(0, :mirror)) == 10
  expect legs.count(leg => leg.end == :stone) == 10
}

test "only the reader whose globe is lit turns pages" {
  var day = lit_day(1)
  expect light_on(day.legs(), 0) == 6000
  run(edit day, 2)
  expect day.readers[0].pages_read() == 20
  expect day.readers.sum(reader => reader.pages_read()) == 20
}

test "a beam that's left alone wanders off its globe" (seed: u8) {
  var day = lit_day(seed)
  day.advance(90_000)
  expect light_on(day.legs(), 0) == 0
}

test "glass slips while it hangs, and not while it's in the rack" {
  var day = Day(1)
  run(edit day, 10)
  expect 0.3 <= (day.glasses[0].angle - 126.3).abs() <= 0.65
  expect day.glasses[1..].all(glass => glass.angle == 135.0)
}

test "a passing reader shades a globe, which is lit again once they've gone by" {
  var day = Day(1)
  run(edit day, 9)
  alcove = day.readers[2].ticket.alcove
  ray = optics.Ray {
    from: alcove.spot(-100.0, 40.0),
    heading: point(alcove.inward(), 0.0),
    light: 1,
  }

  var ends = List<optics.Surface>()
  for _ in 0..10 {
    end = optics.trace_rays([ray], day.vault.obstacles() + day.bodies())[0].end
    if ends.last() != end { ends.push(end) }
    run(edit day, 1)
  }

  expect ends == [:globe(alcove.id), :body, :globe(alcove.id)]
}

test "in the dark, six readers wait until dusk and the rest never get a seat" {
  var day = Day(1)
  day.glasses[0].stow()
  run(edit day, 200)
  expect day.is_over() and day.tally().is_empty()
  expect day.readers.map(reader => reader.visit == :seated) == List.filled_by(18, i => i < 6)
}
