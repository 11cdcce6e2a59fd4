// The shape of a vault, seen from the side: a hall under a shaft, with three storeys of alcoves on
// each hand. The same corners are both drawn and traced.
import random { Rng }
import ./geometry { Shape, Vector, direction, edges_around, point }
import ./optics { Obstacle }

pub const width = 1000.0
pub const height = 810.0
pub const middle = 500.0
pub const ground = 96.0
pub const hall_left = 200.0
pub const hall_right = 800.0
pub const hall_floor = 730.0
pub const floors = [370.0, 550.0, hall_floor]
const shaft_radius = 26.0
pub const globe_radius = 24.0
pub const alcove_count = 6

// The ceiling is half an ellipse.
const ceiling_base = 245.0
const ceiling_rise = 105.0

// Alcoves are numbered as a page is read, from the upper left.
pub type AlcoveId = Int where 0 <= it < alcove_count

// A deep globe is shaded by its own lintel, and a long ledge shades the alcove below.
pub data Alcove { key id: AlcoveId, globe_depth: F64, ledge: F64 }

pub fn Alcove.floor(self) -> F64 { floors[@id / 2] }

// The way into the rock, along x.
pub fn Alcove.inward(self) -> F64 {
  if @id % 2 == 0 { -1.0 } else { 1.0 }
}

// A point that's `depth` in from the alcove's mouth, and `rise` above its floor.
pub fn Alcove.spot(self, depth: F64, rise: F64) -> Vector {
  point(middle + @inward() * (hall_right - middle + depth), @floor() - rise)
}

pub fn Alcove.globe(self) -> Vector { @spot(@globe_depth, 52.0) }
pub fn Alcove.seat(self) -> Vector { @spot(@globe_depth + 82.0, 0.0) }

// Its readers use the door on the far side of the hall, so they have to cross the beams.
pub fn Alcove.door(self) -> Vector { @spot(-490.0, 0.0) }

// The corners of the recess, from its lintel round to its threshold.
pub fn Alcove.recess(self) -> List<Vector> {
  profile = [
    (0.0, 106.0), (14.0, 106.0), (14.0, 122.0), (120.0, 122.0), (148.0, 116.0), (168.0, 102.0),
    (178.0, 80.0), (178.0, 0.0), (0.0, 0.0),
  ]
  profile.map(((depth, rise)) => @spot(depth, rise))
}

fn Alcove.corners(self) -> List<Vector> {
  if @ledge == 0.0 { return @recess() }
  @recess() + [@spot(-@ledge, 0.0), @spot(-@ledge, -10.0), @spot(0.0, -42.0)]
}

// The pier is a column that stands in the hall, and `pier_top` is the middle of its top.
pub data Vault { alcoves: List<Alcove>, pier_top: Vector } where alcoves.size == alcove_count

pub fn carve(edit rng: Rng) -> Vault {
  var alcoves = List<Alcove>()
  for id in 0..alcove_count {
    ledge = if floors[id / 2] == hall_floor { 0.0 } else { F64(20 + rng.below(55)) }
    alcoves.push(Alcove { id, globe_depth: F64(22 + rng.below(44)), ledge })
  }

  Vault { alcoves, pier_top: point(F64(410 + rng.below(180)), F64(420 + rng.below(100))) }
}

// The corners of the hollow, clockwise from the top of the shaft. The sky is between the last and
// the first.
pub fn Vault.hollow(self) -> List<Vector> { @wall(1.0) + @wall(-1.0).reversed() }

fn Vault.wall(self, side: F64) -> List<Vector> {
  shaft = middle + side * shaft_radius
  var corners: List<Vector> = [point(shaft, ground), point(shaft, ceiling_base - ceiling_rise)]
  for degrees in 15..=90 by 15 {
    arc = direction(F64(degrees))
    across = (hall_right - middle) * arc.y
    corners.push(point(middle + side * across, ceiling_base - ceiling_rise * arc.x))
  }

  corners + @alcoves.filter(alcove => alcove.inward() == side).flat_map(alcove => alcove.corners())
}

pub fn Vault.pier(self) -> List<Vector> {
  (x, top) = (@pier_top.x, @pier_top.y)
  profile = [
    (28.0, top), (28.0, top + 10.0), (17.0, top + 24.0), (19.0, hall_floor - 22.0),
    (28.0, hall_floor - 12.0), (28.0, hall_floor),
  ]
  profile.map(((out, y)) => point(x + out, y))
    + profile.reversed().map(((out, y)) => point(x - out, y))
}

spec fn is_globe_of(built: Obstacle, alcove: Alcove) -> Bool {
  built.surface == :globe(alcove.id)
    and identical(built.shape, Shape.disc(alcove.globe(), globe_radius))
}

// Everything that's built into the vault and stops light.
pub fn Vault.obstacles(self) -> List<Obstacle> {
  claim every alcove in @alcoves {
    any built in result { is_globe_of(built, alcove) }
  }

  claim every built in result {
    built.surface == :stone or any alcove in @alcoves { is_globe_of(built, alcove) }
  }

  var walls = edges_around(@hollow())
  _ = walls.pop()  // This opens the top of the shaft.
  stone = (walls + edges_around(@pier())).map(shape => Obstacle { shape, surface: :stone })
  stone + @alcoves.map(alcove => {
    Obstacle { shape: :disc(alcove.globe(), globe_radius), surface: :globe(alcove.id) }
  })
}

// Whether a point is in the hall's open air, where glass can hang.
pub fn Vault.is_open(self, spot: Vector) -> Bool {
  hall_left < spot.x < hall_right
    and spot.y > ceiling_base - ceiling_rise
    and spot.is_inside(@hollow())
    and not spot.is_inside(@pier())
}
