import ./keeper { monday }

// At noon, the sun comes straight down on one face of the first mirror, and goes off to the left.
// Half of it has been led round to the other face, and goes off downward.
fn lit_on_both_faces() -> Day {
  var day = monday(1)
  day.advance(90_000)
  day.glasses[0].hang(point(500.0, 330.0))
  day.glasses[0].angle = 135.0
  stops = [point(500.0, 200.0), point(620.0, 200.0), point(620.0, 330.0), point(500.0, 330.0)]
  for i, id in [4, 1, 2] {
    day.glasses[id].hang(stops[i])
    aiming.aim(edit day, id, stops[i + 1])
  }

  day
}

fn angle_after_drag(from: Vector, to: Vector) -> F64 {
  var day = lit_on_both_faces()
  grip = grip_at(day.glasses, day.legs(), from, 24.0) else panic("there's nothing to hold")
  drag(edit day, grip, to)
  day.glasses[0].angle.floor_mod(180.0).round_to(1)
}

test "of two beams from one mirror, it's the one that's held that follows the pointer" {
  between = point(400.0, 430.0)
  expect angle_after_drag(point(340.0, 330.0), between) == 112.5
  expect angle_after_drag(point(500.0, 460.0), between) == 157.5
}

test "the sun's own beam can't be held" {
  day = monday(1)
  expect grip_at(day.glasses, day.legs(), point(510.0, 150.0), 24.0) is none
}

test "glass that's carried into the pier stays where it was" {
  var day = monday(1)
  carry(edit day, 0, monday(1).vault.pier_top + point(0.0, 50.0))
  expect day.glasses == monday(1).glasses
}
