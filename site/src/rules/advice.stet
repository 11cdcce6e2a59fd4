// What the keeper might do next.
import ./daylight { Day }
import ./desks { Desk, survey }
import ./geometry { Vector, point }
import ./glassware { Glass }
import ./grips
import ./optics { Leg }
import ./reading { Reader }

// A pane that hangs here is in the dawn's sunbeam, above the first mirror.
const under_the_shaft = point(522.0, 185.0)

// `drag` is where to press and where to let go.
pub data Tip { words: Text, drag: (Vector, Vector)? = none }

// Leads a new keeper through aiming and splitting, while the sun waits. They may have put the glass
// anywhere, so each drag is tried on a copy of the day before it's shown.
pub fn at_dawn(day: Day, legs: [Leg], desks: [Desk]) -> Tip {
  waiting = desks.first_where(desk => desk.status() is :dark | :dim)
    else return Tip { words: "Both can read. Let go, and the day begins." }
  if is_sun_missed(legs) {
    return Tip { words: "Drag a mirror into the sunbeam, under the shaft." }
  }

  (name, globe) = (waiting.reader?.ticket.name else "", waiting.alcove.globe())
  how_to_aim(day, legs, name, globe)
    else how_to_split(day, legs, name, globe)
    else Tip { words: "{name} needs more light. Move the glass, hang another, or press Begin." }
}

fn how_to_aim(day: Day, legs: [Leg], name: Str, globe: Vector) -> Tip? {
  lit = lit_readers(day)
  glass = try day.glasses.first_where(glass => {
    is_shining(glass, legs)
      and lit_readers(after_drag(day, legs, grips.handle(glass, legs), globe)) > lit
  })

  words = if lit == 0 {
    "{name} is waiting in the dark. Drag the beam onto the globe."
  } else {
    "Drag the {glass.silvering.name}'s beam to {name}. The day begins when both can read."
  }

  Tip { words, drag: (grips.handle(glass, legs), globe) }
}

fn how_to_split(day: Day, legs: [Leg], name: Str, globe: Vector) -> Tip? {
  pane =
    try day.glasses.first_where(glass => glass.silvering == :pane and not is_shining(glass, legs))
  split = after_drag(day, legs, pane.center(), under_the_shaft)

  // Whoever is reading has to keep enough light, and the rest has to be of use.
  if lit_readers(day) == 0 or lit_readers(split) == 0 { return none }
  if how_to_aim(split, split.legs(), name, globe) is none { return none }
  Tip {
    words: "{name} needs light too. Drag a pane into the sunbeam to split it.",
    drag: (pane.center(), under_the_shaft),
  }
}

fn is_shining(glass: Glass, legs: [Leg]) -> Bool { legs.any(leg => leg.ray.sender == glass.id) }

fn lit_readers(day: Day) -> Int {
  survey(day, day.legs()).count(desk => desk.status() == :reading)
}

fn after_drag(day: Day, legs: [Leg], from: Vector, to: Vector) -> Day {
  grip = grips.grip_at(day.glasses, legs, from, 0.0)
    else panic("a tip's drag starts on a glass or its handle")
  var changed = copy day
  grips.drag(edit changed, grip, to)
  changed
}

pub fn by_day(legs: [Leg], desks: [Desk]) -> Text {
  if is_sun_missed(legs) {
    return "The sunbeam is missing your glass. Drag a mirror back into it."
  }

  waiting = desks.filter(desk => desk.status() is :dark | :dim).filter_map(desk => desk.reader)
  if waiting.min_by(reader => reader.pages_left()) is some(nearest) {
    return "{nearest.ticket.name} is waiting for light, with {nearest.pages_left().with_noun("page", "pages")} to go."
  }

  "Nobody is waiting. Watch for beams that slip."
}

// Returns none unless dusk is waiting for somebody.
pub fn at_closing(stragglers: [Reader]) -> Text? {
  match stragglers {
    [] => none
    [reader] => "Closing time. {reader.ticket.name} is on the last pages."
    else => "Closing time. {stragglers.size} readers are on their last pages."
  }
}

// Whether most of the sun's light lands without having touched any glass.
fn is_sun_missed(legs: [Leg]) -> Bool {
  direct = legs.filter(leg => leg.ray.leaving is none)
  2 * direct.count(leg => leg.end is :stone) > direct.size
}
