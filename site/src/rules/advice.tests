test "in any vault, the dawn's three tips get both readers reading" (seed: u16) {
  var day = Day(seed)
  for _ in 0..3 {
    legs = day.legs()
    (from, to) = at_dawn(day, legs, desks.survey(day, legs)).drag else panic("no drag is shown")
    grip = grips.grip_at(day.glasses, legs, from, 24.0) else panic("there's nothing to hold")
    grips.drag(edit day, grip, to)
  }

  expect desks.survey(day, day.legs()).count(desk => desk.status() == :reading) == 2
}

test "by day, the advice names the waiting reader who has least left to read" {
  day = Day(1)
  expect by_day(day.legs(), desks.survey(day, day.legs()))
    == "Quill is waiting for light, with 220 pages to go."
}
