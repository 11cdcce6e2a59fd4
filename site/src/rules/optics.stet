// The ray tracer. It follows light from glass to glass, until something stops it.
import ./geometry { Shape, Vector }

// Light is counted in whole hundredths of a candle, so that rounding can't make more of it.
pub type Light = Int where it >= 0
pub const candle = 100

// Light that's caught between mirrors is given up after this many bounces, or once it's this faint.
const most_bounces = 16
const faintest = 20

// A ray that meets nothing is followed this far, which is well out of the picture.
const horizon = 2000.0

pub type Silvering = mirror | pane
pub type Surface = stone | body | sky | globe(alcove: Int) | glass(id: Int, silvering: Silvering)
pub data Obstacle { shape: Shape, surface: Surface }

// `leaving` is the glass that the ray starts from, and `sender` is the last one that turned it.
// They differ once it has gone straight through a pane. `bounces` counts every glass that it has
// met.
pub data Ray {
  from: Vector,
  heading: Vector,
  light: Light,
  leaving: Int? = none,
  sender: Int? = none,
  bounces: Size = 0,
}

// A ray, traced as far as the first thing in its way.
pub data Leg { ray: Ray, length: F64, end: Surface }

pub fn Leg.to(self) -> Vector { @ray.from + @ray.heading * @length }

pub fn Leg.distance_to(self, spot: Vector) -> F64 {
  along = @ray.heading.dot(spot - @ray.from).clamp(0.0, @length)
  spot.distance_to(@ray.from + @ray.heading * along)
}

// The light that ends its journey with this leg.
pub fn Leg.landed(self) -> Light {
  if @end is :glass(_, _) { 0 } else { @ray.light }
}

// Returns the light that a glass reflects, and the light that it lets through.
fn split(light: Light, silvering: Silvering) -> (Light, Light) {
  claim result.0 + result.1 == light
  claim if silvering == :mirror { result.1 == 0 } else { 0 <= result.1 - result.0 <= 1 }

  match silvering {
    :mirror => (light, 0)
    :pane => (light / 2, light - light / 2)
  }
}

// Whether the leg ends no later than anything in its line, apart from the glass that it starts on.
pub spec fn is_unobstructed(leg: Leg, scene: [Obstacle]) -> Bool {
  every obstacle in scene {
    (obstacle.surface is :glass(id, _) and leg.ray.leaving == id)
      or not crosses(leg, obstacle.shape)
  }
}

pub spec fn crosses(leg: Leg, shape: Shape) -> Bool {
  shape.distance_along(leg.ray.from, leg.ray.heading) is some(distance) and distance < leg.length
}

// Whether the leg really reaches the thing that it's said to end on, or else leaves the picture.
pub spec fn meets_its_end(leg: Leg, scene: [Obstacle]) -> Bool {
  (leg.end == :sky and leg.length >= 2000.0) or any obstacle in scene { ends_on(leg, obstacle) }
}

spec fn ends_on(leg: Leg, obstacle: Obstacle) -> Bool {
  obstacle.surface == leg.end
    and identical(obstacle.shape.distance_along(leg.ray.from, leg.ray.heading), some(leg.length))
}

// Whether `ray` starts where `before` struck a glass, and is either its reflection, or the half
// that goes straight on through a pane.
spec fn carries_on(ray: Ray, before: Leg, glass: Obstacle) -> Bool {
  :glass(id, silvering) = glass.surface else return false
  (had, from) = (before.ray, before.to())
  is_reflected = identical(ray.heading, had.heading.reflected(glass.shape.normal_at(from)))
    and ray.light == (if silvering == :mirror { had.light } else { had.light / 2 })
  is_passed = silvering == :pane
    and identical(ray.heading, had.heading)
    and ray.light == had.light - had.light / 2
  ends_on(before, glass)
    and identical(ray.from, from)
    and ray.leaving == id
    and ray.bounces == had.bounces + 1
    and (is_reflected or is_passed)
}

pub spec fn is_relayed(ray: Ray, legs: [Leg], scene: [Obstacle]) -> Bool {
  any before in legs {
    any glass in scene { carries_on(ray, before, glass) }
  }
}

// The light that may be given up at the end of a leg. The limits are written out as README.md gives
// them, so that a slip in the tracer's constants can't move them.
pub spec fn dropped(leg: Leg) -> Int {
  is_spent = leg.ray.bounces >= 16 or 5 * leg.ray.light < candle
  if leg.end is :glass(_, _) and is_spent { leg.ray.light } else { 0 }
}

// Returns the ray's leg, and the shape that it ends on.
fn cast(ray: Ray, scene: [Obstacle]) -> (Leg, Shape?) {
  claim identical(result.0.ray, ray)
  claim is_unobstructed(result.0, scene) and meets_its_end(result.0, scene)
  claim if result.1 is some(shape) {
    any obstacle in scene {
      identical(obstacle.shape, shape) and ends_on(result.0, obstacle)
    }
  } else {
    result.0.end == :sky
  }

  var length = horizon, end = Surface.sky
  var struck: Shape? = none
  for obstacle in scene {
    if obstacle.surface is :glass(id, _) and ray.leaving == id { continue }
    distance = obstacle.shape.distance_along(ray.from, ray.heading) else continue
    if distance < length {
      (length, end, struck) = (distance, obstacle.surface, obstacle.shape)
    }
  }

  (Leg { ray, length, end }, struck)
}

// Returns the ray's own leg, and then every leg that comes of it. Each branch is followed by this
// same function, so its claims hold at every split.
fn follow(ray: Ray, scene: [Obstacle]) -> List<Leg> {
  claim result.sum(leg => leg.landed()) <= ray.light
  claim result.sum(leg => leg.landed()) + result.sum(leg => dropped(leg)) == ray.light
  claim every leg in result { leg.ray.light <= ray.light }
  claim every leg in result { is_unobstructed(leg, scene) and meets_its_end(leg, scene) }

  // Only glass passes light on.
  claim result.size >= 1 and identical(result[0].ray, ray)
  claim result[0].end is :glass(_, _) or result.size == 1
  claim every leg in result {
    identical(leg.ray, ray) or is_relayed(leg.ray, result, scene)
  }

  (leg, struck) = cast(ray, scene)
  (:glass(id, silvering), some(shape)) = (leg.end, struck) else return [leg]
  if ray.bounces >= most_bounces or ray.light < faintest { return [leg] }

  (reflected, passed) = split(ray.light, silvering)
  onward = Ray { ..ray, from: leg.to(), light: passed, leaving: id, bounces: ray.bounces + 1 }
  heading = ray.heading.reflected(shape.normal_at(onward.from))
  var legs: List<Leg> = [leg]
  legs += follow(Ray { ..onward, heading, light: reflected, sender: id }, scene)
  if passed > 0 { legs += follow(onward, scene) }
  legs
}

pub fn trace_rays(rays: [Ray], scene: [Obstacle]) -> List<Leg> {
  claim result.sum(leg => leg.landed()) <= rays.sum(ray => ray.light)
  claim result.sum(leg => leg.landed()) + result.sum(leg => dropped(leg))
    == rays.sum(ray => ray.light)
  claim every leg in result { is_unobstructed(leg, scene) and meets_its_end(leg, scene) }
  claim every leg in result {
    (any ray in rays { identical(leg.ray, ray) }) or is_relayed(leg.ray, result, scene)
  }

  var legs = List<Leg>()
  for ray in rays { legs += follow(ray, scene) }
  legs
}

// The light that falls on an alcove's globe.
pub fn light_on(legs: [Leg], alcove: Int) -> Int {
  claim if legs.all(leg => leg.end != :globe(alcove)) { result == 0 }
  claim result == legs.filter(leg => leg.end == :globe(alcove)).sum(leg => leg.ray.light)

  legs.sum(leg => if leg.end == :globe(alcove) { leg.ray.light } else { 0 })
}
