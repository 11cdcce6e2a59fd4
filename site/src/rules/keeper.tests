// The days and the keeper's moves that the tests of the rules share.
import ./aiming
import ./daylight { Day }
import ./geometry { point }
import ./glassware
import ./masonry
import ./sun
import ./weeks { Week }

pub type GlassId = Int where 0 <= it < glassware.glass_count

pub fn monday(vault: Int) -> Day { Week(vault).morning() }

// Sends the whole beam to one alcove, by way of three mirrors.
pub fn relay_to(edit day: Day, alcove: masonry.Alcove) {
  middle_ray = sun.beam(day.time, day.sunlight())[5]
  lower = alcove.spot(-130.0, 52.0)
  stops = [
    middle_ray.from + middle_ray.heading * 150.0,
    point(lower.x, 215.0),
    lower,
    alcove.globe(),
  ]
  for edit glass in day.glasses { glass.stow() }
  for id in 0..3 {
    day.glasses[id].hang(stops[id])
    aiming.aim(edit day, id, stops[id + 1])
  }
}

// Keeps the whole beam on one alcove for some milliseconds, or until the day is over.
pub fn tend(edit day: Day, alcove: Int, milliseconds: Int) {
  end = day.age() + milliseconds
  while day.age() < end and not day.is_over() {
    relay_to(edit day, copy day.vault.alcoves[alcove])
    day.advance(min(1000, end - day.age()))
  }
}

pub fn wait_for_dusk(edit day: Day) {
  for edit glass in day.glasses { glass.stow() }
  while not day.is_over() { day.advance(sun.dusk) }
}

// Vault 1's Monday, on which Quill finishes and Wim gets to 222 of 224 pages, and half of the next.
pub fn short_monday() -> Day {
  var day = monday(1)
  tend(edit day, 0, 22_250)
  tend(edit day, 1, 22_000)
  wait_for_dusk(edit day)
  day
}

// Vault 1's Monday at 6 pm, when Wim and Quill have read for these many milliseconds.
pub fn six_pm(wim: Int, quill: Int = 0) -> Day {
  var day = monday(1)
  tend(edit day, 0, wim)
  tend(edit day, 1, quill)
  for edit glass in day.glasses { glass.stow() }
  day.advance(sun.dusk)
  day
}
