// The ray tracer. It follows light from glass to glass, until something stops it.
import ./geometry { Shape, Vector }

// Light is counted in whole hundredths of a candle, so that rounding can't make more of it.
pub type Light = Int where it >= 0
pub const candle = 100

// Light that's caught between mirrors is given up after this many bounces, or once it's this faint.
const most_bounces = 16
const faintest = 20

// A ray that meets nothing is followed this far, which is well out of the picture.
const horizon = 2000.0

pub type Silvering = mirror | pane
pub type Surface = stone | body | sky | globe(alcove: Int) | glass(id: Int, silvering: Silvering)
pub data Obstacle { shape: Shape, surface: Surface }

// `leaving` is the glass that the ray starts from, and `sender` is the last one that turned it.
// They differ once it has gone straight through a pane.
pub data Ray {
  from: Vector,
  heading: Vector,
  light: Light,
  leaving: Int? = none,
  sender: Int? = none,
}

// A ray, traced as far as the first thing in its way.
pub data Leg { ray: Ray, length: F64, end: Surface }

pub fn Leg.to(self) -> Vector { @ray.from + @ray.heading * @length }

pub fn Leg.distance_to(self, spot: Vector) -> F64 {
  along = @ray.heading.dot(spot - @ray.from).clamp(0.0, @length)
  spot.distance_to(@ray.from + @ray.heading * along)
}

// The light that ends its journey with this leg.
pub fn Leg.landed(self) -> Light {
  if @end is :glass(_, _) { 0 } else { @ray.light }
}

// Returns the light that a glass reflects, and the light that it lets through.
fn split(light: Light, silvering: Silvering) -> (Light, Light) {
  claim result.0 + result.1 == light
  claim if silvering == :mirror { result.1 == 0 } else { 0 <= result.1 - result.0 <= 1 }

  match silvering {
    :mirror => (light, 0)
    :pane => (light / 2, light - light / 2)
  }
}

// Whether the leg ends no later than any wall, body or globe that's in its line.
pub spec fn is_unobstructed(leg: Leg, scene: [Obstacle]) -> Bool {
  every obstacle in scene {
    obstacle.surface is :glass(_, _) or not is_nearer(obstacle, leg.ray, leg.length)
  }
}

pub spec fn is_nearer(obstacle: Obstacle, ray: Ray, length: F64) -> Bool {
  obstacle.shape.distance_along(ray.from, ray.heading) is some(distance) and distance < length
}

// Whether the leg really reaches the thing that it's said to end on.
pub spec fn meets_its_end(leg: Leg, scene: [Obstacle]) -> Bool {
  leg.end == :sky or any obstacle in scene {
    obstacle.surface == leg.end
      and identical(obstacle.shape.distance_along(leg.ray.from, leg.ray.heading), some(leg.length))
  }
}

// Whether `leg` starts just where `before` struck a glass.
spec fn carries_on(leg: Leg, before: Leg) -> Bool {
  before.end is :glass(_, _) and identical(leg.ray.from, before.to())
}

// Returns the ray's leg, and the shape that it ends on.
fn cast(ray: Ray, scene: [Obstacle]) -> (Leg, Shape?) {
  claim identical(result.0.ray, ray)
  claim is_unobstructed(result.0, scene) and meets_its_end(result.0, scene)

  var length = horizon, end = Surface.sky
  var struck: Shape? = none
  for obstacle in scene {
    if obstacle.surface is :glass(id, _) and ray.leaving == id { continue }
    distance = obstacle.shape.distance_along(ray.from, ray.heading) else continue
    if distance < length {
      (length, end, struck) = (distance, obstacle.surface, obstacle.shape)
    }
  }

  (Leg { ray, length, end }, struck)
}

// Returns the ray's own leg, and then every leg that comes of it. Each branch is followed by this
// same function, so its claims hold at every split.
fn follow(ray: Ray, scene: [Obstacle], bounces_left: Size) -> List<Leg> {
  claim result.sum(leg => leg.landed()) <= ray.light
  claim every leg in result { leg.ray.light <= ray.light }
  claim every leg in result { is_unobstructed(leg, scene) and meets_its_end(leg, scene) }

  // Only glass passes light on.
  claim result.size >= 1 and identical(result[0].ray, ray)
  claim result[0].end is :glass(_, _) or result.size == 1
  claim every leg in result {
    identical(leg.ray, ray) or any before in result { carries_on(leg, before) }
  }

  (leg, struck) = cast(ray, scene)
  (:glass(id, silvering), some(shape)) = (leg.end, struck) else return [leg]
  if bounces_left == 0 or ray.light < faintest { return [leg] }

  (reflected, passed) = split(ray.light, silvering)
  from = leg.to()
  heading = ray.heading.reflected(shape.normal_at(from))
  turned = Ray { from, heading, light: reflected, leaving: id, sender: id }
  var legs: List<Leg> = [leg]
  legs += follow(turned, scene, bounces_left - 1)
  if passed > 0 {
    legs += follow(Ray { ..ray, from, light: passed, leaving: id }, scene, bounces_left - 1)
  }

  legs
}

pub fn trace_rays(rays: [Ray], scene: [Obstacle]) -> List<Leg> {
  claim result.sum(leg => leg.landed()) <= rays.sum(ray => ray.light)
  claim every leg in result { is_unobstructed(leg, scene) and meets_its_end(leg, scene) }
  claim every leg in result {
    (any ray in rays { identical(leg.ray, ray) })
      or any before in result { carries_on(leg, before) }
  }

  var legs = List<Leg>()
  for ray in rays { legs += follow(ray, scene, most_bounces) }
  legs
}

// The light that falls on an alcove's globe.
pub fn light_on(legs: [Leg], alcove: Int) -> Int {
  claim if legs.all(leg => leg.end != :globe(alcove)) { result == 0 }

  legs.sum(leg => if leg.end == :globe(alcove) { leg.ray.light } else { 0 })
}
