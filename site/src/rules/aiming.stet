// The keeper points at where a beam should go, and this works out how to turn the glass.
import ./daylight { Day }
import ./geometry { Vector }
import ./glassware
import ./optics { Leg, Ray }

// Pointing any closer to a glass than this doesn't give a steady direction.
const dead_zone = 16.0

// Turns a glass so that the middle of its beam goes through `target`. If several beams fall on it,
// that's the one whose heading is most like `incoming`. A glass in the dark turns to face the
// target.
pub fn aim(edit day: Day, id: Int, target: Vector, incoming: Vector = Vector {}) {
  center = day.glasses[id].hook else return
  toward = target - center
  if toward.length() < dead_zone { return }

  rays = beam_at(day, id, incoming)
  edit glass = day.glasses[id]
  glass.angle = if rays.is_empty() {
    toward.degrees() + 90.0
  } else {
    angle_for(rays, center, toward)
  }

  glass.mark = if rays.is_empty() { none } else { target }
}

// The parallel rays that a glass could catch. They're traced without it, so that the answer doesn't
// change as it turns.
fn beam_at(take day: Day, id: Int, incoming: Vector) -> List<Ray> {
  center = day.glasses[id].center()
  day.glasses[id].stow()
  rays = day.legs().filter(leg => passes(leg, center)).map(leg => leg.ray)
  best = rays.max_by(ray => (ray.heading.dot(incoming), ray.light)) else return []
  rays.filter(ray => ray.heading.distance_to(best.heading) < 1e-6)
}

fn passes(leg: Leg, center: Vector) -> Bool {
  leg.ray.heading.dot(center - leg.ray.from) > 0.0
    and leg.distance_to(center) < glassware.half_length
}

// A beam that misses the glass's center by some distance leaves by as much on the other side, so
// its new heading has to allow for that. The glass then lies halfway between the two headings.
fn angle_for(rays: [Ray], center: Vector, toward: Vector) -> F64 {
  heading = rays[0].heading
  offset = rays.sum(ray => heading.cross(ray.from - center)) / F64(rays.size)
  allowance = (offset / toward.length()).clamp(-1.0, 1.0).asin().to_degrees()
  (heading.degrees() + toward.degrees() + allowance) / 2.0
}
