import ./aiming
import ./geometry
import ./keeper { GlassId, monday }

fn reading_count(day: Day) -> Int {
  desks.survey(day, day.legs()).count(desk => desk.status() == :reading)
}

// Returns false if the tip shows no drag.
fn follow_tip(edit day: Day) -> Bool {
  legs = day.legs()
  (from, to) = at_dawn(day, legs, desks.survey(day, legs)).drag else return false
  grip = grips.grip_at(day.glasses, legs, from, 24.0) else panic("there's nothing to hold")
  grips.drag(edit day, grip, to)
  true
}

test "in any vault, the dawn's three tips get both readers reading" (seed: u16) {
  var day = monday(seed)
  for _ in 0..3 { expect follow_tip(edit day) }
  expect reading_count(day) == 2
}

test "however glass is set in the sunbeam, the drags that the tips show help, and soon end" (
  seed: u8,
  moves: List<(GlassId, u8, Bool)>,
) {
  var day = monday(seed)
  for (id, depth, is_left) in moves {
    grips.carry(edit day, id, point(510.0, 150.0) + geometry.direction(72.0) * F64(depth))
    aiming.aim(edit day, id, day.vault.alcoves[if is_left { 0 } else { 1 }].globe())
  }

  lit_at_first = reading_count(day)
  var drags = 0
  while follow_tip(edit day) {
    drags += 1
    expect drags <= 3 and reading_count(day) >= lit_at_first
  }

  expect drags == 0 or reading_count(day) > lit_at_first
}

test "by day, the advice names the waiting reader who has least left to read" {
  day = monday(1)
  expect by_day(day.legs(), desks.survey(day, day.legs()))
    == "Quill is waiting for light, with 220 pages to go."
}
