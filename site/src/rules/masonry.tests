import ./optics { Ray, trace_rays }
import ./sun

fn carved(seed: Int) -> Vault {
  var rng = random.new(seed)
  carve(edit rng)
}

expect carved(7) == carved(7) and carved(7) != carved(8)

test "the whole beam clears the shaft all day" (seed: u16, time: sun.Time) {
  for leg in trace_rays(sun.beam(time, sun.candles(time)), carved(seed).obstacles()) {
    expect leg.end == :stone and leg.to().y > 360.0
  }
}

test "light never enters the rock, and leaves only by the shaft" (seed: u16, x: u8, y: u8) {
  vault = carved(seed)
  (hollow, pier) = (vault.hollow(), vault.pier())
  from = point(245.5 + F64(x) * 2.0, 200.5 + F64(y) * 2.0)
  if not vault.is_open(from) { return }
  rays = List.filled_by(24, i => Ray { from, heading: direction(F64(i) * 15.0 + 0.1), light: 1 })
  for leg in trace_rays(rays, vault.obstacles()) {
    for tenth in 1..10 {
      spot = from + leg.ray.heading * (leg.length * F64(tenth) / 10.0)
      expect spot.y < ground or (spot.is_inside(hollow) and not spot.is_inside(pier))
    }
  }
}

test "every edge of the walls and the pier stops light, but the top of the shaft doesn't" (
  seed: u8,
) {
  vault = carved(seed)
  obstacles = vault.obstacles()
  for corners in [vault.hollow(), vault.pier()] {
    for i, from in corners {
      to = corners[(i + 1) % corners.size]
      heading = direction((to - from).degrees() + 90.0)
      ray = Ray { from: (from + to) / 2.0 - heading, heading, light: 1 }
      leg = trace_rays([ray], obstacles)[0]
      is_shaft = from.y == ground and to.y == ground
      expect (leg.end == :stone and (leg.length - 1.0).abs() < 1e-6) != is_shaft
    }
  }
}

test "glass can hang in the hall, but not in an alcove, the shaft or the stone" {
  vault = carved(1)
  expect vault.is_open(point(500.0, 300.0))
  in_pier = vault.pier_top + point(0.0, 50.0)
  for spot in [vault.alcoves[0].globe(), point(500.0, 120.0), point(220.0, 150.0), in_pier] {
    expect not vault.is_open(spot)
  }
}
