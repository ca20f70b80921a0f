// Points, lines and circular arcs. x runs to the right, y runs up, and angles are in radians.
import math { pi }
import vectors

pub type Point = vectors.Vec2<F64>

pub fn point(x: F64, y: F64) -> Point { Point { x, y } }

// Turns a vector counterclockwise.
pub fn turned(vector: Point, angle: F64) -> Point { vector.rotate(point(angle.cos(), angle.sin())) }

// A circular arc that turns counterclockwise by `sweep` on its way, or a line if that's 0. It has
// no center, because a nearly flat arc's is too far away to measure from accurately.
pub data Curve { from: Point, to: Point, sweep: F64 = 0.0 }

pub fn Curve.is_straight(self) -> Bool { @sweep == 0.0 }

// The distance between the ends.
pub fn Curve.chord(self) -> F64 { (@to - @from).length() }

// The distance along the curve.
pub fn Curve.length(self) -> F64 {
  if @is_straight() { @chord() } else { @chord() * (@sweep / 2.0) / (@sweep / 2.0).sin() }
}

// The point that's this fraction of the way along.
pub fn Curve.point_at(self, fraction: F64) -> Point {
  half = @sweep / 2.0
  scale = if @is_straight() { fraction } else { (half * fraction).sin() / half.sin() }
  @from + turned(@to - @from, half * (fraction - 1.0)) * scale
}

// The unit vector along the curve at `point_at(fraction)`.
pub fn Curve.direction_at(self, fraction: F64) -> Point {
  turned((@to - @from) / @chord(), @sweep * (fraction - 0.5))
}

pub fn Curve.backward(self) -> Curve { Curve { from: @to, to: @from, sweep: -@sweep } }

// The reflection in the y axis. It runs backward, so an outline stays counterclockwise.
pub fn Curve.mirrored(self) -> Curve {
  Curve { from: point(-@to.x, @to.y), to: point(-@from.x, @from.y), sweep: @sweep }
}

// Applies a turn or a shift to the curve. Scaling it evenly works too.
pub fn Curve.moved(self, move: fn(Point) -> Point) -> Curve {
  Curve { from: move(@from), to: move(@to), sweep: @sweep }
}

// The ends, and any points between them where the curve runs level or upright.
fn Curve.extremes(self) -> List<Point> {
  var found: List<Point> = [@from, @to]
  if @is_straight() { return found }

  start = @direction_at(0.0)
  for quarter_turns in -6..=6 {
    fraction = (F64(quarter_turns) * pi / 2.0 - start.y.atan2(start.x)) / @sweep
    if 0.0 < fraction < 1.0 { found.push(@point_at(fraction)) }
  }

  found
}

// Splits the curve into equal pieces that turn by no more than `max_sweep`.
pub fn Curve.pieces(self, max_sweep: F64) -> List<Curve> {
  needed = (@sweep.abs() / max_sweep).ceil().to_int() else panic("a sweep is finite")
  count = max(needed, 1)
  List.filled_by(count, index => Curve {
    from: @point_at(F64(index) / F64(count)),
    to: @point_at(F64(index + 1) / F64(count)),
    sweep: @sweep / F64(count),
  })
}

// An upright rectangle.
pub data Rectangle { low: Point, high: Point }

// The smallest rectangle that holds these curves.
pub fn Rectangle.around(curves: [Curve]) -> Rectangle {
  var bounds = Rectangle { low: curves[0].from, high: curves[0].from }
  for place in curves.flat_map(curve => curve.extremes()) {
    bounds = Rectangle { low: bounds.low.min(place), high: bounds.high.max(place) }
  }

  bounds
}

pub fn Rectangle.size(self) -> Point { @high - @low }
pub fn Rectangle.middle(self) -> Point { @low.mix(@high, 0.5) }

pub fn Rectangle.outline(self) -> List<Curve> {
  polygon([@low, point(@high.x, @low.y), @high, point(@low.x, @high.y)])
}

// The lines that join these corners in a loop.
pub fn polygon(corners: [Point]) -> List<Curve> {
  List.filled_by(corners.size, index => Curve {
    from: corners[index],
    to: corners[(index + 1) % corners.size],
  })
}
