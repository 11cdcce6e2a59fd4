// The mirrors and panes. Each one hangs in the hall and slowly turns, or waits in the rack.
import random { Rng }
import ./geometry { Vector, direction, point }
import ./masonry
import ./optics { Obstacle, Silvering }

pub const half_length = 42.0
pub const mirror_count = 4
pub const glass_count = 9
pub const rack_y = 766.0
const rack_spacing = 58.0
const racked_angle = 135.0

// Each glass stands off its hook by its own multiple of this. Two that overlap in one line then
// have a front and a back, without which light would bounce between them on the spot until it was
// dropped.
pub const standoff = 1e-6

// In degrees a second, and negative for counterclockwise. No glass holds still, and none spins.
type Slip = F64 where 0.03 <= it.abs() <= 0.07

pub data Glass {
  key id: Int,
  silvering: Silvering,
  slip: Slip,
  angle: F64 = racked_angle,
  hook: Vector? = none,  // Where it hangs, unless it's in the rack.
  mark: Vector? = none,  // Where it was last aimed.
}

pub spec fn is_same_piece(now: Glass, was: Glass) -> Bool {
  now.id == was.id and now.silvering == was.silvering and identical(now.slip, was.slip)
}

// The first mirror is already under the shaft, and throws the dawn just above an alcove.
pub fn full_set(edit rng: Rng) -> List<Glass> {
  var glasses = List<Glass>()
  for id in 0..glass_count {
    speed = 0.03 + 0.035 * rng.float()
    silvering: Silvering = if id < mirror_count { :mirror } else { :pane }
    glasses.push(Glass { id, silvering, slip: if rng.chance(0.5) { speed } else { -speed } })
  }

  glasses[0].hang(point(540.0, 262.0))
  glasses[0].angle = 126.3
  glasses
}

pub fn Glass.is_hung(self) -> Bool { @hook is not none }
pub fn Glass.center(self) -> Vector { @hook else @slot() }

// Its own place in the rack.
pub fn Glass.slot(self) -> Vector {
  point(masonry.middle + F64(@id - glass_count / 2) * rack_spacing, rack_y)
}

pub fn Glass.hang(edit self, spot: Vector) { (@hook, @mark) = (spot, none) }
pub fn Glass.turn(edit self, degrees: F64) { (@angle, @mark) = (@angle + degrees, none) }
pub fn Glass.stow(edit self) { (@hook, @mark, @angle) = (none, none, racked_angle) }

// Whether `now` is `was` after some time: turned at its own rate if it hangs, and otherwise the
// same.
pub spec fn has_slipped(now: Glass, was: Glass, milliseconds: Int) -> Bool {
  turned = was.angle + was.slip * F64(milliseconds) / 1000.0
  identical(now, if was.hook is none { was } else { Glass { ..was, angle: turned } })
}

pub fn Glass.slip_for(edit self, milliseconds: Int) {
  if @is_hung() { @angle += @slip * F64(milliseconds) / 1000.0 }
}

pub fn Glass.obstacle(self) -> Obstacle? {
  claim (result is none) == (@hook is none)
  claim if result is some(hung) { hung.surface == :glass(@id, @silvering) }

  center = (try @hook) + direction(@angle + 90.0) * (standoff * F64(@id))
  half = direction(@angle) * half_length
  Obstacle { shape: :edge(center - half, center + half), surface: :glass(@id, @silvering) }
}
