// The curve of the opening's right half, from the end of the span (the springing) up to the crown.
// The origin is the middle of the span. A place on the ring is given by its `angle` from the
// springing, as seen from the arc's center, and by its `depth` beyond the opening.
//
// Points are measured from the springing and not from the center, so that they stay accurate when
// the radius is huge.
part proofs/arc

import ./design { Opening }
import ./plane { Point, point, turned }

pub type Arc {
  pub readonly springing: Point,
  outward: Point,  // The unit vector from the center to the springing.
  pub readonly radius: F64,
  pub readonly sweep: F64,  // The crown's angle.
}

// A round arch's center is straight below the crown, and a pointed arch's is on the springing line.
// So one is the other turned on its side, with the half span and the rise swapped.
pub fn Arc.of(opening: Opening) -> Arc {
  // The curve runs through the end of the span and through the crown.
  claim result.springing == point(opening.span / 2.0, 0.0)
  claim result.radius > 0.0
  claim passes_through(result.center(), result.radius, point(opening.span / 2.0, 0.0))
  claim passes_through(result.center(), result.radius, point(0.0, opening.rise))

  // A pointed arch's center is on the springing line. A round arch's halves share one center.
  claim if opening.shape == :pointed {
    result.center().y == 0.0
  } else {
    result.center().x.abs() <= 1e-14 * opening.span
  }

  half_span = opening.span / 2.0
  is_pointed = opening.shape == :pointed
  (half_chord, height) = if is_pointed {
    (opening.rise, half_span)
  } else {
    (half_span, opening.rise)
  }

  radius = radius_of_segment(half_chord, height)
  outward = if is_pointed { point(1.0, 0.0) } else { point(half_span, radius - height) / radius }
  proof if is_pointed {
    pointed_circle(half_chord, height, radius)
  } else {
    round_circle(half_chord, height, radius)
  }

  Arc { springing: point(half_span, 0.0), outward, radius, sweep: 2.0 * height.atan2(half_chord) }
}

// Whether a point is one radius from the center, but for rounding.
spec fn passes_through(center: Point, radius: F64, place: Point) -> Bool {
  square = radius * radius
  ((place - center).length_squared() - square).abs() <= 1e-12 * square
}

// The radius of a circle that stands `height` above the middle of a chord.
fn radius_of_segment(half_chord: F64, height: F64) -> F64 {
  // With the center one radius below the top, the chord's ends are one radius from it too.
  claim if 1e-7 <= half_chord <= 1e8 and 1e-7 <= height <= 1e8 {
    (half_chord * half_chord + (result - height) * (result - height) - result * result).abs()
      <= 1e-13 * result * result
  }

  // The segment fits in its circle.
  claim if 1e-7 <= half_chord <= 1e8 and 1e-7 <= height <= 1e8 {
    1e-8 <= result <= 1e24 and half_chord <= 1.01 * result and height <= 2.01 * result
  }

  (half_chord * half_chord + height * height) / (2.0 * height)
}

pub fn Arc.center(self) -> Point { @springing - @outward * @radius }

pub fn Arc.point_at(self, angle: F64, depth: F64) -> Point {
  across = depth * angle.cos() - 2.0 * @radius * (angle / 2.0).sin().powi(2)
  along = (@radius + depth) * angle.sin()
  @springing + point(across, along).rotate(@outward)
}

// The unit vector away from the center.
pub fn Arc.outward_at(self, angle: F64) -> Point { turned(@outward, angle) }

// The angle between a line through the center and a parallel line that's `distance` away, where
// they cross this depth. It's none if the parallel line misses the circle.
pub fn Arc.angle_across(self, distance: F64, depth: F64) -> F64? {
  sine = distance / (@radius + depth)
  if sine <= 1.0 { sine.asin() } else { none }
}

// The angle at which a pointed arch's curve crosses the upright line at `x`, at this depth. It's
// none if the curve doesn't reach that far out.
pub fn Arc.angle_above(self, x: F64, depth: F64) -> F64? {
  from_center = x - @center().x
  to_spare = @springing.x + depth - x
  if to_spare < 0.0 { return none }
  height = (to_spare * (@radius + depth + from_center)).sqrt()
  height.atan2(from_center)
}
