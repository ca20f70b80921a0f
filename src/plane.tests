import math { pi }

fn is_near(a: Point, b: Point) -> Bool { (a - b).length() < 1e-9 }

const quarter_circle = Curve { from: point(10.0, 0.0), to: point(0.0, 10.0), sweep: pi / 2.0 }

test "an arc follows its circle" {
  fraction = each(0.0, 0.25, 0.5, 1.0)
  angle = fraction * pi / 2.0
  expect is_near(quarter_circle.point_at(fraction), point(angle.cos(), angle.sin()) * 10.0)
  expect is_near(quarter_circle.direction_at(fraction), point(-angle.sin(), angle.cos()))
  expect quarter_circle.length().is_near(5.0 * pi, 1e-9)
}

test "a clockwise arc bulges the other way" {
  arc = Curve { from: point(-1.0, 0.0), to: point(1.0, 0.0), sweep: -pi }
  expect is_near(arc.point_at(0.5), point(0.0, 1.0))
  expect arc.length().is_near(pi, 1e-9)
}

test "a line is measured directly" {
  line = Curve { from: point(1.0, 1.0), to: point(4.0, 5.0) }
  expect line.length() == 5.0
  expect is_near(line.point_at(0.5), point(2.5, 3.0))
}

test "a mirrored arc has the mirrored points, in reverse" {
  original = quarter_circle.point_at(0.25)
  expect is_near(quarter_circle.mirrored().point_at(0.75), point(-original.x, original.y))
}

test "an arc's pieces add up to it" {
  pieces = quarter_circle.pieces(0.5)
  expect pieces.size == 4
  expect is_near(pieces[0].from, quarter_circle.from) and is_near(pieces[3].to, quarter_circle.to)
  expect pieces.all(piece => piece.length().is_near(quarter_circle.length() / 4.0, 1e-9))
}

test "an arc's bounds include its bulge" {
  arc = quarter_circle.moved(place => turned(place, pi / 4.0))
  bounds = Rectangle.around([arc])
  side = 50.0.sqrt()
  expect is_near(bounds.low, point(-side, side)) and is_near(bounds.high, point(side, 10.0))
}
