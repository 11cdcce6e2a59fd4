import ./geometry { direction, edges_around, point }

fn rightward(light: Light) -> Ray { Ray { from: Vector {}, heading: point(1.0, 0.0), light } }

// A glass that turns a rightward ray downward.
fn slanted(id: Int, silvering: Silvering, x: F64) -> Obstacle {
  shape = Shape.edge(point(x - 5.0, -5.0), point(x + 5.0, 5.0))
  Obstacle { shape, surface: :glass(id, silvering) }
}

fn globe(alcove: Int, x: F64, y: F64) -> Obstacle {
  Obstacle { shape: :disc(point(x, y), 5.0), surface: :globe(alcove) }
}

fn upright(x: F64, surface: Surface) -> Obstacle {
  Obstacle { shape: :edge(point(x, -9.0), point(x, 9.0)), surface }
}

test "a mirror turns all of the light" {
  scene = [globe(0, 20.0, 50.0), globe(1, 90.0, 0.0), slanted(0, :mirror, 20.0)]
  legs = trace_rays([rightward(800)], scene)
  expect legs.map(leg => leg.to()) == [point(20.0, 0.0), point(20.0, 45.0)]
  expect (light_on(legs, 0), light_on(legs, 1)) == (800, 0)
}

test "each pane halves what reaches it, and an odd hundredth goes through" {
  globes = [globe(0, 20.0, 50.0), globe(1, 40.0, 50.0), globe(2, 90.0, 0.0)]
  legs = trace_rays([rightward(801)], globes + [slanted(0, :pane, 20.0), slanted(1, :pane, 40.0)])
  expect [0, 1, 2].map(alcove => light_on(legs, alcove)) == [400, 200, 201]
  expect legs.filter(leg => leg.landed() > 0).map(leg => leg.ray.sender) == [0, 1, none]
}

test "a wall or a body stops a ray, wherever it's listed in the scene" {
  surface = each(Surface.stone, Surface.body)
  scene = [upright(30.0, surface), globe(0, 90.0, 0.0)]
  legs = trace_rays([rightward(800)], if each(false, true) { scene.reversed() } else { scene })
  expect legs.map(leg => (leg.length, leg.end)) == [(30.0, surface)]
}

test "light that's caught between two mirrors is given up" {
  scene = [upright(-10.0, :glass(0, :mirror)), upright(10.0, :glass(1, :mirror))]
  legs = trace_rays([rightward(800)], scene)
  expect legs.size == 17 and legs.sum(leg => leg.landed()) == 0
}

test "a glass passes on a fifth of a candle, and nothing fainter" {
  glass = slanted(0, each(Silvering.mirror, Silvering.pane), 20.0)
  landed = [19, 20].map(light => trace_rays([rightward(light)], [glass]).sum(leg => leg.landed()))
  expect landed == [0, 20]
}

test "among any glass in a closed room, light stays inside and never jumps" (
  pieces: List<(i8, u8, Silvering)>,
) {
  room = [point(-200.0, -90.0), point(200.0, -90.0), point(200.0, 90.0), point(-200.0, 90.0)]
  var scene = edges_around(room).map(shape => Obstacle { shape, surface: :stone })
  for id, (x, degrees, silvering) in pieces {
    (center, half) = (point(F64(x), 0.0), direction(F64(degrees)) * 60.0)
    shape = Shape.edge(center - half, center + half)
    scene.push(Obstacle { shape, surface: :glass(id, silvering) })
  }

  legs = trace_rays([rightward(800)], scene)
  for i, leg in legs {
    expect leg.to().x.abs() < 200.001 and leg.to().y.abs() < 90.001
    expect i == 0 or legs[..i].any(before => before.landed() == 0 and before.to() == leg.ray.from)
  }
}
