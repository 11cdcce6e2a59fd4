import ./geometry { point }
import ./optics { Ray }

fn leg(x: F64, light: Int, end: Surface, leaving: Int? = none) -> Leg {
  Leg {
    ray: Ray { from: point(x, 0.0), heading: point(0.0, 1.0), light, leaving },
    length: 9.0,
    end,
  }
}

test "light is weighed by how long it shone, and counted only where it lands" {
  var exposure = Exposure()
  split = [
    leg(0.0, 100, :glass(0, :pane)),
    leg(0.0, 50, :globe(3), leaving: 0),
    leg(0.0, 50, :stone, leaving: 0),
  ]
  exposure.record(split, 0, 60)
  exposure.record([leg(0.0, 200, :stone)], 60, 70)
  exposure.record([leg(0.0, 150, :body), leg(1.0, 50, :sky)], 70, 80)
  expect exposure.shares() == [(:globes, 30), (:stone, 50), (:bodies, 15), (:lost, 5)]
}

test "three equal shares still add up to 100" {
  var exposure = Exposure()
  exposure.record([leg(0.0, 1, :globe(0)), leg(1.0, 1, :stone), leg(2.0, 1, :body)], 0, 10)
  expect exposure.shares().map(((_, percent)) => percent) == [33, 34, 33, 0]
}

test "the rays take turns to leave a streak, whatever the frame rate" {
  step = each(20, 250)
  legs = List.filled_by(10, i => leg(F64(i), 100, :stone))
  var exposure = Exposure()
  for start in 0..2000 by step { exposure.record(legs, start, start + step) }
  expect exposure.streaks.map(streak => streak.to) == List.filled_by(5, i => point(F64(i), 9.0))
}

test "of a ray with very many legs, the picture keeps the brightest" {
  relayed = List.filled_by(30, i => leg(0.0, i + 1, :stone, leaving: 0))
  var exposure = Exposure()
  exposure.record([leg(0.0, 600, :glass(0, :pane))] + relayed, 0, 400)
  expect exposure.streaks.map(streak => streak.light) == [600] + List.filled_by(23, i => 30 - i)
}
