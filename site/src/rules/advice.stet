// What the keeper might do next.
import ./daylight { Day }
import ./desks { Desk }
import ./geometry { Vector, point }
import ./grips
import ./optics { Leg }

// A pane that hangs here is in the dawn's sunbeam, above the first mirror.
const under_the_shaft = point(522.0, 185.0)

// `drag` is where to press and where to let go.
pub data Tip { words: Text, drag: (Vector, Vector)? = none }

// Leads a new keeper through aiming and splitting, while the sun waits.
pub fn at_dawn(day: Day, legs: [Leg], desks: [Desk]) -> Tip {
  waiting = desks.first_where(desk => desk.status() is :dark | :dim)
    else return Tip { words: "Both can read. Let go, and the day begins." }
  (name, globe) = (waiting.reader?.ticket.name else "", waiting.alcove.globe())
  if is_sun_missed(legs) {
    Tip { words: "Drag a mirror into the sunbeam, under the shaft." }
  } else if desks.any(desk => desk.status() == :reading) {
    how_to_split(day, legs, name, globe)
  } else {
    how_to_aim(day, legs, name, globe)
  }
}

fn how_to_aim(day: Day, legs: [Leg], name: Str, globe: Vector) -> Tip {
  sender = legs.filter_map(leg => leg.ray.sender).last()
  Tip {
    words: "{name} is waiting in the dark. Drag the beam onto the globe.",
    drag: sender.map(id => (grips.handle(day.glasses[id], legs), globe)),
  }
}

fn how_to_split(day: Day, legs: [Leg], name: Str, globe: Vector) -> Tip {
  panes = day.glasses.filter(glass => glass.silvering == :pane)
  if panes.first_where(pane => legs.any(leg => leg.ray.sender == pane.id)) is some(lit) {
    return Tip {
      words: "Drag the pane's beam to {name}. The day begins when both can read.",
      drag: (grips.handle(lit, legs), globe),
    }
  }

  Tip {
    words: "{name} needs light too. Drag a pane into the sunbeam to split it.",
    drag: panes.first().map(pane => (pane.center(), under_the_shaft)),
  }
}

pub fn by_day(legs: [Leg], desks: [Desk]) -> Text {
  if is_sun_missed(legs) {
    return "The sunbeam is missing your glass. Drag a mirror back into it."
  }

  waiting = desks.filter(desk => desk.status() is :dark | :dim).filter_map(desk => desk.reader)
  if waiting.min_by(reader => reader.pages_left()) is some(nearest) {
    return "{nearest.ticket.name} is waiting for light, with {nearest.pages_left().with_noun("page", "pages")} to go."
  }

  "Nobody is waiting. Watch for beams that slip."
}

// Whether most of the sun's light lands without having touched any glass.
fn is_sun_missed(legs: [Leg]) -> Bool {
  direct = legs.filter(leg => leg.ray.leaving is none)
  2 * direct.count(leg => leg.end is :stone) > direct.size
}
