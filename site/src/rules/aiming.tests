import ./geometry { point }
import ./keeper { monday }
import ./optics { light_on }

test "a beam is centered on its target, even if it strikes the mirror off center" {
  var day = monday(1)
  day.glasses[0].hang(point(each(535.0, 547.0, 559.0), 262.0))
  target = point(each(300.0, 420.0), each(200.0, 340.0))
  aim(edit day, 0, target)
  sent = day.legs().filter(leg => leg.ray.sender == 0)
  expect sent.size == 10
  expect sent.sum(leg => leg.ray.heading.cross(target - leg.ray.from)).abs() < 1e-6
}

test "a glass in the dark faces the target, and one in the rack doesn't turn" {
  var day = monday(1)
  day.glasses[1].hang(point(700.0, 650.0))
  aim(edit day, 1, point(800.0, 650.0))
  aim(edit day, 2, point(800.0, 650.0))
  expect day.glasses[1].angle == 90.0 and day.glasses[2] == monday(1).glasses[2]
}

test "pointing at the glass itself leaves it as it was" {
  var day = monday(1)
  aim(edit day, 0, day.glasses[0].center())
  expect day.glasses == monday(1).glasses
}

test "in any vault, three mirrors can put the whole dawn on any globe" (seed: u16) {
  for alcove in monday(seed).vault.alcoves {
    var day = monday(seed)
    lower = alcove.spot(-130.0, 52.0)
    for id, relay in [point(lower.x, 215.0), lower] {
      aim(edit day, id, relay)
      day.glasses[id + 1].hang(relay)
    }

    aim(edit day, 2, alcove.globe())
    expect light_on(day.legs(), alcove.id) == 6000
  }
}
