// A long exposure of the whole day, from which the picture at dusk is made.
import ./geometry { Vector }
import ./optics { Leg, Surface }
import ./sun { Time }

// One of the beam's rays is kept every so many milliseconds, and each takes its turn.
const sample_gap = 400

// Light that's trapped among panes can have hundreds of legs, of which the brightest are kept.
const most_streaks_in_a_sample = 24

// Where light ends up. It's lost if it goes back up the shaft, or fades out between mirrors.
pub table Fate | label: Str {
  globes       | "on the globes"
  stone        | "on bare stone"
  bodies       | "on people"
  lost         | "lost"
}

table fate_at(surface: Surface) -> Fate {
  :globe(_) => :globes
  :stone    => :stone
  :body     => :bodies
  else      => :lost
}

pub data Streak { from: Vector, to: Vector, light: Int, has_landed: Bool, time: Time }

// `received` and `spent` are light multiplied by time.
pub type Exposure {
  pub readonly streaks: List<Streak> = [],
  received: Int = 0,
  spent: Map<Fate, Int> = Map(),
}

pub fn Exposure.new() -> Exposure { Exposure {} }

// Records the light that shone from `start` until `end`.
pub fn Exposure.record(edit self, legs: [Leg], start: Time, end: Time) {
  for leg in legs {
    if leg.ray.leaving is none { @received += leg.ray.light * (end - start) }
    @spent.get_or_insert(fate_at(leg.end), 0) += leg.landed() * (end - start)
  }

  if start / sample_gap != end / sample_gap {
    @streaks += streaks_of(legs, start / sample_gap % sun.ray_count, start)
  }
}

// Each of the sun's rays is listed just before the legs that come of it.
fn streaks_of(legs: [Leg], ray_number: Int, time: Time) -> List<Streak> {
  var streaks = List<Streak>(), current = -1
  for leg in legs {
    if leg.ray.leaving is none { current += 1 }
    if current != ray_number { continue }
    (from, light) = (leg.ray.from, leg.ray.light)
    streaks.push(Streak { from, to: leg.to(), light, has_landed: leg.landed() > 0, time })
  }

  streaks.sort_by(streak => -streak.light)
  streaks.truncate(most_streaks_in_a_sample)
  streaks
}

// Whole percentages of the day's light. Rounding the running total makes them add up to 100.
pub fn Exposure.shares(self) -> List<(Fate, Int)> {
  var shares = List<(Fate, Int)>(), total = 0, shown = 0
  for fate in [Fate.globes, Fate.stone, Fate.bodies] {
    total += @spent.get(fate) else 0
    percent = (100 * total + @received / 2) / max(@received, 1)
    shares.push((fate, percent - shown))
    shown = percent
  }

  shares + [(Fate.lost, 100 - shown)]
}
