// What a pointer takes hold of, and what dragging it does.
import ./aiming
import ./daylight { Day }
import ./geometry { Vector, direction, point }
import ./glassware { Glass }
import ./masonry { hall_floor, hall_left, hall_right }
import ./optics { Leg }

const handle_distance = 74.0

// Glass that's dragged against a side of the hall slides along it, this far out.
const wall_gap = 12.0

// `offset` is from the pointer to the glass. `incoming` is the heading of the beam that feeds it.
pub type Grip = carry(id: Int, offset: Vector) | aim(id: Int, incoming: Vector)

pub fn Grip.glass(self) -> Int {
  match self {
    :carry(id, _) | :aim(id, _) => id
  }
}

// The middle ray of the brightest beam that a glass reflects.
fn brightest_reflection(glass: Glass, legs: [Leg]) -> Leg? {
  own = legs.filter(leg => leg.ray.sender == glass.id and leg.ray.leaving == glass.id)
  best = try own.max_by(leg => leg.ray.light)
  beam = own.filter(leg => leg.ray.heading == best.ray.heading)
  beam.get(beam.size / 2)
}

// A glass's handle rides on its beam. In the dark, it stands out from its face.
pub fn handle(glass: Glass, legs: [Leg]) -> Vector {
  if brightest_reflection(glass, legs) is some(leg) {
    leg.ray.from + leg.ray.heading * handle_distance
  } else {
    glass.center() + direction(glass.angle - 90.0) * handle_distance
  }
}

fn aim_by(glass: Glass, reflection: Leg?) -> Grip {
  outgoing = reflection?.ray.heading else Vector {}
  :aim(glass.id, outgoing.reflected(direction(glass.angle + 90.0)))
}

// The nearest glass or handle that's within `reach`, or failing that, the nearest reflected beam.
pub fn grip_at(glasses: [Glass], legs: [Leg], spot: Vector, reach: F64) -> Grip? {
  var near = List<(F64, Grip)>()
  for glass in glasses {
    to_glass = spot.distance_to(glass.center())
    if to_glass <= max(reach, if glass.is_hung() { glassware.half_length } else { 0.0 }) {
      near.push((to_glass, :carry(glass.id, glass.center() - spot)))
    }

    to_handle = spot.distance_to(handle(glass, legs))
    if glass.is_hung() and to_handle <= reach {
      near.push((to_handle, aim_by(glass, brightest_reflection(glass, legs))))
    }
  }

  if near.min_by(((distance, _)) => distance) is some((_, grip)) { return grip }
  beams = legs.filter(leg => leg.ray.sender is not none and leg.distance_to(spot) <= reach)
  nearest = try beams.min_by(leg => leg.distance_to(spot))
  aim_by(glasses[try nearest.ray.sender], nearest)
}

pub fn drag(edit day: Day, grip: Grip, spot: Vector) {
  match grip {
    :aim(id, incoming) => aiming.aim(edit day, id, spot, incoming)
    :carry(id, offset) => carry(edit day, id, spot + offset)
  }
}

// Glass that's carried below the floor goes back in the rack, and it won't go into stone.
pub fn carry(edit day: Day, id: Int, spot: Vector) {
  in_hall = point(spot.x.clamp(hall_left + wall_gap, hall_right - wall_gap), spot.y)
  if spot.y >= hall_floor {
    day.glasses[id].stow()
  } else if day.vault.is_open(in_hall) {
    day.glasses[id].hang(in_hall)
  }
}
