fn is_near(a: Point, b: Point) -> Bool { (a - b).length() < 1e-6 }

test "the centers of well-known arches" {
  expect is_near(Arc.of(Opening.of(:semicircular, 1200, none, :mm)).center(), point(0.0, 0.0))
  expect is_near(Arc.of(Opening.of(:segmental, 800, 200, :mm)).center(), point(0.0, -300.0))
  expect is_near(Arc.of(Opening.of(:pointed, 400, 400, :mm)).center(), point(-300.0, 0.0))
}

test "the arc runs from the end of the span to the crown, however flat or steep it is" {
  opening = each(
    Opening.of(:semicircular, 1200, none, :mm),
    Opening.of(:segmental, 800, 200, :mm),
    Opening.of(:segmental, 1_000_000, 0.000001, :inch),
    Opening.of(:pointed, 400, 400, :mm),
    Opening.of(:pointed, 0.000001, 1_000_000, :inch),
  )
  arc = Arc.of(opening)
  expect is_near(arc.point_at(0.0, 0.0), point(opening.span / 2.0, 0.0))
  expect is_near(arc.point_at(arc.sweep, 0.0), point(0.0, opening.rise))
}

test "depth is measured away from the center" {
  arc = Arc.of(Opening.of(:segmental, 800, 200, :mm))
  expect is_near(arc.point_at(0.0, 100.0), point(480.0, 60.0))
  expect is_near(arc.point_at(arc.sweep, 100.0), point(0.0, 300.0))
}
