// Measures cut stones against rules 1 to 3 and 7 of NOTES.md, before any of them is drawn.
//
// The stones come from trigonometry, which the prover can't follow, so each arch is checked
// instead. This works from the span and rise alone. Keep it apart from the arc and ring modules, or
// one slip would change both the stones and their check.
import math { pi }
import ./design { Design }
import ./plane { Curve, Point, point }
import ./stone { Side, Stone }

// In millimeters. Rounding is far below this on any arch that's within the limit on sheets.
const tolerance = 0.001

// The stones stand in the arch, from left to right.
pub fn is_true_to(design: Design, stones: [Stone]) -> Bool {
  if stones.size != design.stone_count { return false }
  for index, stone in stones {
    if not (is_whole(design, index, stone) and follows_the_curve(design, index, stone)) {
      return false
    }
  }

  for joint in 0..=stones.size {
    if not is_true_joint(design, stones, joint) { return false }
  }

  keystone = stones[stones.size / 2]
  has_key_width(design, keystone) and has_key_depth(design, keystone)
}

// Rule 7: the keystone's lowest corners are half its width to each side of the middle.
fn has_key_width(design: Design, keystone: Stone) -> Bool {
  width = design.key_width else return true
  is_zero(keystone.curve_on(:right_joint).from.x - width / 2.0)
    and is_zero(keystone.curve_on(:left_joint).to.x + width / 2.0)
}

// Rule 7: the keystone's top is level, and its depth above the crown.
fn has_key_depth(design: Design, keystone: Stone) -> Bool {
  depth = design.key_depth else return true
  top = keystone.edges.first_where(edge => edge.side == :top) else return false
  [top.curve.from, top.curve.to].all(end => is_zero(end.y - design.opening.rise - depth))
}

// The stone has each of its edges once, and they join up.
fn is_whole(design: Design, index: Int, stone: Stone) -> Bool {
  sides: List<Side> = match (has_point(design, index), has_flat_top(design, index)) {
    (false, false) => [:right_joint, :outer, :left_joint, :inner]
    (false, true) => [:right_joint, :top, :left_joint, :inner]
    (true, false) => [
      :right_joint,
      :outer_right,
      :outer_left,
      :left_joint,
      :inner_left,
      :inner_right,
    ]
    (true, true) => [:right_joint, :top, :left_joint, :inner_left, :inner_right]
  }

  if stone.edges.size != sides.size { return false }
  for at, edge in stone.edges {
    next = stone.edges[(at + 1) % stone.edges.size]
    if not is_zero((edge.curve.to - next.curve.from).length()) { return false }
  }

  sides.all(side => stone.edges.any(edge => edge.side == side))
}

fn has_point(design: Design, index: Int) -> Bool {
  design.opening.shape == :pointed and 2 * index + 1 == design.stone_count
}

fn has_flat_top(design: Design, index: Int) -> Bool {
  design.key_depth is not none and 2 * index + 1 == design.stone_count
}

// Rule 1: the inner edge is on the curve through the span's end and the crown, and the outer edge
// is the ring's depth beyond it.
fn follows_the_curve(design: Design, index: Int, stone: Stone) -> Bool {
  (left, right) = (Circle.of(design, is_left: true), Circle.of(design, is_left: false))
  own = if 2 * index < design.stone_count { left } else { right }
  crown = point(0.0, design.opening.rise)
  is_zero(own.depth_of(crown)) and stone.edges.all(edge => match edge.side {
    :inner => own.has_arc(edge.curve.backward(), 0.0)
    :inner_left => left.has_arc(edge.curve.backward(), 0.0)
    :inner_right =>
      right.has_arc(edge.curve.backward(), 0.0) and is_zero((edge.curve.from - crown).length())
    :outer => own.has_arc(edge.curve, design.depth)
    :outer_left => left.has_arc(edge.curve, design.depth)
    :outer_right => right.has_arc(edge.curve, design.depth)
    :top | :left_joint | :right_joint => edge.curve.is_straight()
  })
}

// Rule 3: the face on each side of a joint is half the mortar from its center line, all the way
// along. Joint 0 is under the left end of the arch.
fn is_true_joint(design: Design, stones: [Stone], joint: Int) -> Bool {
  line = center_line(design, stones, joint)
  half = design.mortar / 2.0
  (joint == 0 or line.has_face(stones[joint - 1].curve_on(:right_joint), half))
    and (joint == stones.size
      or line.has_face(stones[joint].curve_on(:left_joint).backward(), -half))
}

// Rule 2: a center line is a radius, unless it's where a pointed arch's halves meet. The first and
// the last run through the ends of the span.
fn center_line(design: Design, stones: [Stone], joint: Int) -> Line {
  circle = Circle.of(design, is_left: 2 * joint < stones.size)
  if joint == 0 or joint == stones.size { return circle.radius_through(circle.springing) }
  if design.opening.shape == :pointed and 2 * joint == stones.size {
    return Line { through: point(0.0, 0.0), outward: point(0.0, 1.0) }
  }

  // A flat-topped keystone's face runs on past its neighbor's, so go only as far as they both do.
  left = stones[joint - 1].curve_on(:right_joint)
  right = stones[joint].curve_on(:left_joint).backward()
  shared = min(left.chord(), right.chord())
  on_left = left.from.mix(left.to, shared / left.chord())
  circle.radius_through(on_left.mix(right.from.mix(right.to, shared / right.chord()), 0.5))
}

// This is false for NaN.
fn is_zero(distance: F64) -> Bool { distance.abs() <= tolerance }

data Line { through: Point, outward: Point }

// Whether a face runs outward, `offset` to the left of this line.
fn Line.has_face(self, face: Curve, offset: F64) -> Bool {
  @outward.dot(face.to - face.from) > 0.0
    and [face.from, face.to].all(end => is_zero(@outward.cross(end - @through) - offset))
}

// The circle of one half of the opening. A flat arc's center is too far away to measure from
// accurately, so it's given by `spoke`, the vector from there to the end of the span.
data Circle { springing: Point, spoke: Point, radius: F64 }

fn Circle.of(design: Design, is_left: Bool) -> Circle {
  (span, rise) = (design.opening.span, design.opening.rise)
  flip = if is_left { -1.0 } else { 1.0 }
  springing = point(flip * span / 2.0, 0.0)
  if design.opening.shape == :pointed {
    radius = span / 4.0 + rise * rise / span
    return Circle { springing, spoke: point(flip * radius, 0.0), radius }
  }

  radius = span * span / (8.0 * rise) + rise / 2.0
  Circle { springing, spoke: point(springing.x, radius - rise), radius }
}

// How far a point is outside the circle. The difference of the squares loses nothing to rounding,
// as the difference of the two distances would.
fn Circle.depth_of(self, place: Point) -> F64 {
  step = place - @springing
  (step.length_squared() + 2.0 * step.dot(@spoke)) / ((@spoke + step).length() + @radius)
}

// Whether a curve runs counterclockwise at this depth, and not the long way around. Three points
// fix an arc's circle.
fn Circle.has_arc(self, arc: Curve, depth: F64) -> Bool {
  0.0 < arc.sweep <= pi + 1e-9
    and [arc.from, arc.point_at(0.5), arc.to].all(place => is_zero(@depth_of(place) - depth))
}

fn Circle.radius_through(self, place: Point) -> Line {
  from_center = @spoke + (place - @springing)
  Line { through: place, outward: from_center / from_center.length() }
}
