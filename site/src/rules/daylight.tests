import ./aiming
import ./geometry { Vector, point }
import ./grips
import ./keeper { GlassId, monday, relay_to, six_pm, tend, wait_for_dusk }

// The first mirror is set to throw the dawn on the upper left globe.
fn lit_day(seed: Int) -> Day {
  var day = monday(seed)
  edit mirror = day.glasses[0]
  mirror.hang(point(547.0, 262.0))
  mirror.angle = (72.0 + (day.vault.alcoves[0].globe() - mirror.center()).degrees()) / 2.0
  day
}

fn run(edit day: Day, seconds: Int) {
  for _ in 0..seconds * 4 { day.advance(250) }
}

test "a day begins with the whole beam on one mirror, and nobody lit" (seed: u16) {
  legs = monday(seed).legs()
  expect legs.count(leg => leg.end == :glass(0, :mirror)) == 10
  expect legs.count(leg => leg.end == :stone) == 10
}

test "only the reader whose globe is lit turns pages" {
  var day = lit_day(1)
  expect light_on(day.legs(), 0) == 6000
  run(edit day, 2)
  expect day.readers[0].pages_read() == 20
  expect day.readers.sum(reader => reader.pages_read()) == 20
}

test "a beam that's left alone wanders off its globe" (seed: u8) {
  var day = lit_day(seed)
  day.advance(90_000)
  expect light_on(day.legs(), 0) == 0
}

test "glass slips while it hangs, and not while it's in the rack" {
  var day = monday(1)
  run(edit day, 10)
  expect 0.3 <= (day.glasses[0].angle - 126.3).abs() <= 0.65
  expect day.glasses[1..].all(glass => glass.angle == 135.0)
}

test "every mirror and pane slips off its mark, at any frame rate" (seed: u16) {
  var day = monday(seed)
  for id in 0..9 {
    day.glasses[id].hang(point(260.0 + 60.0 * F64(id), 320.0))
    aiming.aim(edit day, id, point(300.0, 700.0))
  }

  aimed = copy day.glasses
  for milliseconds in [16, 17, 250, 717, 9000] { day.advance(milliseconds) }
  for id, glass in day.glasses {
    expect 0.2999 < (glass.angle - aimed[id].angle).abs() < 0.6501
    expect glass.hook == aimed[id].hook and glass.mark == aimed[id].mark
  }
}

expect monday(1).glasses.any(glass => glass.slip < 0.0)
expect monday(1).glasses.any(glass => glass.slip > 0.0)

test "a passing reader shades a globe, which is lit again once they've gone by" {
  var day = monday(1)
  run(edit day, 9)
  alcove = day.readers[2].ticket.alcove
  ray = optics.Ray {
    from: alcove.spot(-100.0, 40.0),
    heading: point(alcove.inward(), 0.0),
    light: 1,
  }

  var ends = List<optics.Surface>()
  for _ in 0..10 {
    end = optics.trace_rays([ray], day.vault.obstacles() + day.bodies())[0].end
    if ends.last() != end { ends.push(end) }
    run(edit day, 1)
  }

  expect ends == [:globe(alcove.id), :body, :globe(alcove.id)]
}

test "in the dark, six readers wait until dusk and the rest never get a seat" {
  var day = monday(1)
  day.glasses[0].stow()
  run(edit day, 200)
  expect day.is_over() and day.tally().is_empty()
  expect day.readers.map(reader => reader.visit == :seated) == List.filled_by(18, i => i < 6)
}

// This doesn't use the tracer's shapes. A head is a disc, and a robe is at least this wide.
fn is_inside_walker(spot: Vector, feet: Vector) -> Bool {
  from_feet = spot - feet
  from_feet.distance_to(point(0.0, -65.0)) < 10.9
    or (from_feet.x.abs() < 8.9 and -55.9 < from_feet.y < -0.1)
}

fn expect_clear_of_walkers(day: Day) {
  walkers = day.readers.filter_map(reader => reader.walker(day.time))
  for leg in day.legs() {
    for walker in walkers {
      for along in 1..leg.length.to_int_clamped() by 8 {
        expect not is_inside_walker(leg.ray.from + leg.ray.heading * F64(along), walker.feet)
      }
    }
  }
}

test "wherever glass is hung, a beam that's aimed at a walker never goes through them" (
  seed: u8,
  moves: List<(GlassId, u8, u8)>,
) {
  var day = monday(seed)
  for (id, x, y) in moves {
    grips.carry(edit day, id, point(245.0 + 2.0 * F64(x), 180.0 + 2.0 * F64(y)))
  }

  for _ in 0..8 {
    day.advance(5000)
    walker = day.readers.filter_map(reader => reader.walker(day.time)).first() else continue
    aiming.aim(edit day, 0, walker.feet - point(0.0, 50.0))
    expect_clear_of_walkers(day)
  }
}

test "a pane that lies flush with the top of the pier lets no light into it" {
  var day = monday(each(12, 30, 40, 52))
  top = day.vault.pier_top
  grips.carry(edit day, 4, top + point(32.0, 4.0 * glassware.standoff))
  day.glasses[4].turn(45.0)
  aiming.aim(edit day, 0, top + point(10.0, 0.0))
  over_pier = day.legs().filter(leg => leg.ray.from.distance_to(top) < 28.0)
  expect not over_pier.is_empty()
  for leg in over_pier { expect leg.to().y < top.y + 0.001 }
}

test "no light gets through a mirror that has another glass in just the same place" {
  var day = monday(1)
  day.glasses[0].stow()
  degrees = 5.0 * F64(each(0..10))
  for id in [1, each(2, 5)] {
    grips.carry(edit day, id, point(566.0, 320.0))
    day.glasses[id].turn(degrees)
  }

  sunny_side = geometry.direction(day.glasses[1].angle + 90.0)
  for leg in day.legs() {
    expect sunny_side.dot(leg.to() - point(566.0, 320.0)) > -0.001
  }
}

test "any two glasses that overlap in one line share out the sun as if they were just apart" (
  first: GlassId,
  second: GlassId,
  tilt: i8,
  shift: i8,
  is_flipped: Bool,
) {
  if first == second { return }
  var day = monday(1)
  day.glasses[0].stow()
  (center, angle) = (point(547.0, 262.0), 120.0 + F64(tilt) / 8.0)
  day.glasses[first].hang(center)
  day.glasses[first].angle = angle
  day.glasses[second].hang(center + geometry.direction(angle) * (F64(shift) / 8.0))
  day.glasses[second].angle = if is_flipped { angle + 180.0 } else { angle }

  // A mirror sends everything back. Two panes let 1/4 + 1/16 of each ray's 600 through, and a pane
  // in front loses only what has been halved to under a fifth of a candle.
  landed = day.legs().filter(leg => leg.landed() > 0)
  sunward = sun.beam(0, 60)[0].heading
  passed = landed.filter(leg => leg.ray.heading.distance_to(sunward) < 1e-6)
  are_panes = [first, second].all(id => day.glasses[id].silvering == :pane)
  expect passed.sum(leg => leg.landed()) == if are_panes { 10 * (150 + 38) } else { 0 }
  expect landed.sum(leg => leg.landed()) > 10 * (600 - 20)
}

test "a keeper who never splits the beam finishes some books, but far from all" {
  var day = monday(each(1..=4))
  var finished = List<Text>()
  while not day.is_over() {
    seated = day.readers.filter(reader => reader.visit == :seated)
    if seated.min_by(reader => reader.pages_left()) is some(next) {
      relay_to(edit day, next.ticket.alcove)
    }

    run(edit day, 2)
    for reader in day.readers {
      if reader.pages_left() == 0 and not finished.has(reader.ticket.name) {
        finished.push(reader.ticket.name)
      }
    }

    for alcove in 0..6 {
      expect day.readers.count(reader => reader.holds(alcove)) <= 1
    }
  }

  expect day.tally().map(reader => reader.ticket.name) == finished
  expect 5 <= finished.size <= 12
}

fn names(readers: [Reader]) -> List<Text> { readers.map(reader => reader.ticket.name) }

test "dusk waits just as long as the last 30 pages take, and not at all for 31" {
  (read, late) = each((22_399, 1), (21_000, 1400), (19_400, 3000))
  var day = six_pm(read)
  tend(edit day, 0, late - 1)
  expect not day.is_over() and names(day.stragglers()) == ["Wim"]
  tend(edit day, 0, 1)
  expect day.is_over() and day.tally().map(reader => reader.finished_at()) == [some(180_000)]
  expect six_pm(19_399).is_over() and six_pm(0).is_over()
}

test "a reader in the dark is waited for three seconds, and keeps what they read in a late light" {
  var day = six_pm(21_000)
  day.advance(2450)
  expect day.readers[0].time_read == 21_000
  tend(edit day, 0, 549)
  expect not day.is_over()
  day.advance(250)
  expect day.is_over() and day.age() == 183_000 and day.readers[0].time_read == 21_550
}

test "at closing time a lit reader with 31 pages to go reads nothing, and the glass still slips" {
  var day = six_pm(22_000, 18_999)
  relay_to(edit day, copy day.vault.alcoves[1])
  angle = day.glasses[0].angle
  expect day.readers[1].can_read_by(light_on(day.legs(), 1))
  day.advance(3000)
  expect day.readers[1].time_read == 18_999 and (day.glasses[0].angle - angle).abs() >= 0.09
}

test "nobody sets out or sits down at closing time, however nearly they had" {
  var day = monday(1)
  tend(edit day, 0, 22_000)
  tend(edit day, 1, 21_999)
  for edit glass in day.glasses { glass.stow() }

  // Quill finishes at 6 pm sharp, or so that Cleo is a millisecond from her seat by then.
  (finish, cleo) =
    each((180_000, reading.Visit.expected), (171_000, reading.Visit.arriving(171_001)))
  day.advance(finish - 1 - day.time)
  tend(edit day, 1, 1)
  if day.time < sun.dusk { day.advance(1) }
  while day.time < sun.dusk { day.advance(sun.dusk) }
  visits = day.readers.map(reader => reader.visit)
  expect day.readers.any(reader => reader.ticket.name == "Cleo" and reader.visit == cleo)
  wait_for_dusk(edit day)
  expect day.overtime == 3000 and day.readers.map(reader => reader.visit) == visits
}

test "a book that's finished at closing time is listed after one that's finished at 6 pm sharp" {
  var day = monday(1)
  tend(edit day, 0, 22_399)
  tend(edit day, 1, 21_999)
  for edit glass in day.glasses { glass.stow() }
  day.advance(sun.dusk - 1 - day.time)
  tend(edit day, 1, 1)
  tend(edit day, 0, 1)
  expect day.tally().map(reader => (reader.ticket.name, reader.finished_at()))
    == [("Quill", some(180_000)), ("Wim", some(180_000))]
}

type Shortfall = Int where 1 <= it <= 4000

test "whoever is lit at closing time, the day agrees with a plain count of what's left to read" (
  wim: Shortfall,
  quill: Shortfall,
  steps: List<(Bool, u8)>,
) {
  var day = six_pm(22_400 - wim, 22_000 - quill), left: List<Int> = [wim, quill], late = 0
  var finished = List<Text>()
  for (is_wim_lit, length) in steps {
    expect day.is_over() == (late == 3000 or not left.any(time => 0 < time <= 3000))
    if day.is_over() { break }

    (lit, milliseconds) = (if is_wim_lit { 0 } else { 1 }, min(4 * Int(length), 3000 - late))
    relay_to(edit day, copy day.vault.alcoves[lit])
    day.advance(4 * Int(length))
    late += milliseconds
    if 0 < left[lit] <= 3000 {
      left[lit] = max(0, left[lit] - milliseconds)
      if left[lit] == 0 { finished.push(day.readers[lit].ticket.name) }
    }

    expect [22_400 - day.readers[0].time_read, 22_000 - day.readers[1].time_read] == left
    expect day.time == 180_000 and names(day.tally()) == finished
  }
}
