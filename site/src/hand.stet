// The keeper's hand: where the pointer is, and what it's holding.
import ./game
import ./keys
import ./rules/daylight { only_glass_moved }
import ./rules/geometry { Vector, point }
import ./rules/grips { Grip }
import ./rules/masonry

// Things can be picked up from this far away, in screen pixels or the picture's units, whichever
// is further.
const least_reach = 24.0

data Pointer { spot: Vector, reach: F64 }
data Hold { pointer_id: Int, grip: Grip }

var pointer: Pointer? = none
var hold: Hold? = none

pub live is_holding = @hold is not none

// What's held, or else what a press would take hold of.
pub live grip: Grip? = if @hold is some(hold) { hold.grip } else { within_reach() }

fn within_reach() -> Grip? {
  at = try @pointer
  if not game.is_open { return none }
  grips.grip_at(game.day.glasses, game.legs, at.spot, at.reach)
}

fn locate(event: PointerEvent) -> Pointer {
  scale = masonry.width / max(event.width, 1.0)
  Pointer { spot: point(event.x, event.y) * scale, reach: least_reach * max(scale, 1.0) }
}

// While one finger is dragging, the others are ignored.
fn is_other_pointer(event: PointerEvent) -> Bool {
  @hold is some(hold) and hold.pointer_id != event.id
}

pub fn press(event: PointerEvent) {
  claim identical(game.day, old game.day)

  if event.button != 0 or is_other_pointer(event) { return }
  keys.put_down()
  @pointer = locate(event)
  @hold = within_reach().map(found => Hold { pointer_id: event.id, grip: found })
}

pub fn move(event: PointerEvent) {
  claim only_glass_moved(game.day, old game.day)

  if is_other_pointer(event) { return }
  at = locate(event)
  @pointer = at
  held = @hold else return
  game.rearrange((edit day) => grips.drag(edit day, held.grip, at.spot))
}

pub fn release(event: PointerEvent) {
  claim identical(game.day, old game.day)

  if is_other_pointer(event) { return }
  if @is_holding { game.begin_if_ready() }
  @hold = none
}

pub fn leave() { @pointer = none }

pub fn let_go() { @hold = none }

// A pause or the dusk takes the glass out of the keeper's hand.
task let_go_when_closed {
  run while not game.is_open

  let_go()
}
