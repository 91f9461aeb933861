import /simulator/form

const corners = form.letter().corners()

fn tilted(point: Point) -> Point {
  point.times(Point { x: -7.0, y: 2.0 }).scaled(1.0 / (1.0 + 0.0004 * point.y - 0.0001 * point.x))
}

fn flat_warp() -> Warp {
  seen = [tilted(corners[0]), tilted(corners[1]), tilted(corners[2]), tilted(corners[3])]
  Warp.from_corners(corners, seen) else panic("the corners are apart")
}

fn slip(point: Point) -> Point {
  Point { x: (point.y / 90.0).sin(), y: 1.5 - (point.x - 100.0).powi(2) / 9000.0 }
}

fn grid() -> List<Point> {
  form.letter().rows.flat_map(row => row.map(bubble => bubble.center))
}

test "four corners give the perspective of the whole page" {
  warp = flat_warp()
  expect grid().all(point => warp.apply(point).distance(tilted(point)) < 0.000_001)
}

test "a bend is found although a tenth of the sightings are wrong" {
  var sightings = grid().map(point => Sighting { point, shift: slip(point) })
  for at in 0..sightings.size by 10 { sightings[at].shift = Point { x: -2.0, y: -2.0 } }
  warp = flat_warp().bent_to(sightings, 0.3) else panic("a bend always fits")

  // A millimeter is about 7 pixels.
  expect grid().all(point => warp.apply(point).distance(tilted(point.plus(slip(point)))) < 0.7)
}

test "no sightings leave the page flat, and one moves its own spot" {
  point = Point { x: 50.0, y: 60.0 }
  shift = Point { x: 1.0, y: -1.0 }
  unbent = flat_warp().bent_to([], 0.3) else panic("a bend always fits")
  expect unbent.apply(point) == flat_warp().apply(point)

  bent = flat_warp().bent_to([Sighting { point, shift }], 0.3) else panic("a bend always fits")
  expect bent.apply(point).distance(tilted(point.plus(shift))) < 0.1
}
