// Points, shapes, and where a straight line meets them. y points down, and angles are in degrees,
// clockwise from the right.

pub data Vector { x: F64 = 0.0, y: F64 = 0.0 }
pub Vector is vector

pub fn point(x: F64, y: F64) -> Vector { Vector { x, y } }

// A vector of length 1.
pub fn direction(degrees: F64) -> Vector {
  point(degrees.to_radians().cos(), degrees.to_radians().sin())
}

pub fn Vector.dot(self, other: Vector) -> F64 { @x * other.x + @y * other.y }
pub fn Vector.cross(self, other: Vector) -> F64 { @x * other.y - @y * other.x }
pub fn Vector.length(self) -> F64 { @dot(self).sqrt() }
pub fn Vector.distance_to(self, other: Vector) -> F64 { (other - self).length() }
pub fn Vector.degrees(self) -> F64 { @y.atan2(@x).to_degrees() }

// The heading after a bounce off a surface that faces along `normal`, which may have any length.
pub fn Vector.reflected(self, normal: Vector) -> Vector {
  self - normal * (2.0 * @dot(normal) / normal.dot(normal))
}

pub type Shape = edge(from: Vector, to: Vector) | disc(center: Vector, radius: F64)

// The edges of a closed polygon.
pub fn edges_around(corners: [Vector]) -> List<Shape> {
  List.filled_by(corners.size, i => Shape.edge(corners[i], corners[(i + 1) % corners.size]))
}

pub fn Shape.normal_at(self, spot: Vector) -> Vector {
  match self {
    :edge(from, to) => point(from.y - to.y, to.x - from.x)
    :disc(center, _) => spot - center
  }
}

// How far a line from `start` goes before it meets the shape. `heading` has length 1.
pub fn Shape.distance_along(self, start: Vector, heading: Vector) -> F64? {
  match self {
    :edge(from, to) => distance_to_edge(from - start, to - start, heading)
    :disc(center, radius) => distance_to_disc(center - start, radius, heading)
  }
}

// A line that starts on an edge meets it, even if rounding has put its start this far beyond.
// Otherwise, light could get through whatever a glass lies flush with.
const touching = 1e-9

// Each end is judged by itself to be left or right of the line. Two edges that share a corner
// then agree about it, so rounding can't open a crack between them.
fn distance_to_edge(from: Vector, to: Vector, heading: Vector) -> F64? {
  (from_side, to_side) = (heading.cross(from), heading.cross(to))
  if (from_side < 0.0) == (to_side < 0.0) { return none }
  distance = from.cross(to) / (to_side - from_side)
  if distance >= -touching { max(distance, 0.0) } else { none }
}

fn distance_to_disc(center: Vector, radius: F64, heading: Vector) -> F64? {
  if center.dot(center) <= radius * radius { return 0.0 }
  (ahead, aside) = (heading.dot(center), heading.cross(center))
  if ahead < 0.0 or aside.abs() > radius { return none }
  max(ahead - (radius * radius - aside * aside).sqrt(), 0.0)
}

// A line from inside a polygon crosses an odd number of its edges.
pub fn Vector.is_inside(self, corners: [Vector]) -> Bool {
  right = point(1.0, 0.0)
  edges_around(corners).count(edge => edge.distance_along(self, right) is not none) % 2 == 1
}
