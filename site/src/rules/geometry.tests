const origin = Vector {}
const right = point(1.0, 0.0)

test "a line meets an edge that lies across it, whichever way the edge runs" {
  (top, bottom) = (point(4.0, -1.0), point(8.0, 3.0))
  expect Shape.edge(top, bottom).distance_along(origin, right) == 5.0
  expect Shape.edge(bottom, top).distance_along(origin, right) == 5.0
}

test "a line misses an edge that's behind it, beside it or parallel to it" {
  expect Shape.edge(point(-4.0, -1.0), point(-4.0, 1.0)).distance_along(origin, right) is none
  expect Shape.edge(point(4.0, 1.0), point(4.0, 2.0)).distance_along(origin, right) is none
  expect Shape.edge(point(1.0, 1.0), point(4.0, 1.0)).distance_along(origin, right) is none
}

test "a line meets an edge that it starts on, whichever way its start was rounded" {
  edge = Shape.edge(point(0.0, -1.0), point(0.0, 1.0))
  expect edge.distance_along(point(each(0.0, 1e-12), 0.0), right) == 0.0
  expect edge.distance_along(point(1e-6, 0.0), right) is none
}

test "a line meets the near side of a disc, and can't leave one that it starts in" {
  expect Shape.disc(point(10.0, 3.0), 5.0).distance_along(origin, right) == 6.0
  expect Shape.disc(point(10.0, 6.0), 5.0).distance_along(origin, right) is none
  expect Shape.disc(point(-10.0, 0.0), 5.0).distance_along(origin, right) is none
  expect Shape.disc(point(-1.0, 0.0), 5.0).distance_along(origin, right) == 0.0
}

test "a line that's aimed right at a room's corner doesn't slip out" (x: u8, y: u8) {
  corners = [point(-7.3, -9.1), point(301.7, -2.9), point(288.1, 299.3), point(-11.9, 270.7)]
  start = point(F64(x), F64(y))
  for corner in corners {
    heading = (corner - start) / start.distance_to(corner)
    expect edges_around(corners).any(edge => edge.distance_along(start, heading) is not none)
  }
}

expect right.reflected(point(-3.0, 3.0)) == point(0.0, 1.0)

// Each of these puts a shape at a known distance along a line, at any angle and across a whole
// vault.
test "a line meets an edge at any slant, right up to its ends" (
  x: u8,
  y: u8,
  degrees: u16,
  far: u8,
  slant: u8,
  size: u8,
) {
  (start, heading) = (point(F64(x), F64(y)) * 4.0, direction(F64(degrees)))
  distance = 0.01 + 5.0 * F64(far)
  spot = start + heading * distance
  along = direction(F64(degrees) + 0.5 + F64(slant)) * (1.0 + F64(size))
  across = Shape.edge(spot - along * 0.001, spot + along)
  expect across.distance_along(start, heading) is some(found) and (found - distance).abs() < 1e-6
  expect across.distance_along(start, heading * -1.0) is none
  expect Shape.edge(spot + along * 0.001, spot + along).distance_along(start, heading) is none
}

test "a line meets a disc anywhere on its near side" (degrees: u16, far: u8, off: i8, size: u8) {
  (start, heading) = (point(500.0, 96.0), direction(F64(degrees)))
  (distance, radius) = (0.01 + 5.0 * F64(far), 1.0 + F64(size))
  inward = direction(F64(degrees) + 0.7 * F64(off))
  disc = Shape.disc(start + heading * distance + inward * radius, radius)
  expect disc.distance_along(start, heading) is some(found) and (found - distance).abs() < 1e-6
}

test "a ray leaves an edge at the angle at which it came" (incoming: u16, slope: u16) {
  edge = Shape.edge(point(30.0, 70.0), point(30.0, 70.0) + direction(F64(slope)) * 84.0)
  outgoing = direction(F64(incoming)).reflected(edge.normal_at(origin))
  expect outgoing.distance_to(direction(2.0 * F64(slope) - F64(incoming))) < 1e-9
}
