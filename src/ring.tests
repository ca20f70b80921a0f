// These tests measure the stones against the spec's words. They find the centers and the joints in
// the textbook way, and use nothing from the arc module.
import math { pi }
import ./design { Opening }
import ./plane { Point, point }
import ./samples { KeyedSample, Sample, arch }
import ./stone { Side }
import ./units { Exact }

const tolerance = 1e-5  // In millimeters.

data Circle { center: Point, radius: F64 }

// The circle through the right end of the span and the crown.
fn right_circle(design: Design) -> Circle {
  (span, rise) = (design.opening.span, design.opening.rise)
  if design.opening.shape == :pointed {
    radius = span / 4.0 + rise * rise / span
    return Circle { center: point(span / 2.0 - radius, 0.0), radius }
  }

  radius = span * span / (8.0 * rise) + rise / 2.0
  Circle { center: point(0.0, rise - radius), radius }
}

// A joint's center line, which points away from the opening.
data Line { through: Point, direction: Point }

fn Line.distance_to_left(self, place: Point) -> F64 { @direction.cross(place - @through) }

// Joint 0 is under the left end of the arch.
fn center_line(design: Design, joint: Int) -> Line {
  if 2 * joint == design.stone_count {
    return Line { through: point(0.0, 0.0), direction: point(0.0, 1.0) }
  }

  center = right_circle(design).center
  springing = (-center.y).atan2(design.opening.span / 2.0 - center.x)
  crown = (design.opening.rise - center.y).atan2(-center.x)
  count = design.stone_count
  step = if design.key_width is some(width) {
    // The keystone's center line is half a joint beyond its corner.
    radius = right_circle(design).radius
    inset = (design.opening.span - width) / 2.0
    across = width / 2.0 - center.x
    corner = (center.y * center.y + inset * (2.0 * across + inset)).sqrt().atan2(across)
    (corner - (design.mortar / 2.0 / radius).asin() - springing) / F64(count / 2)
  } else {
    (crown - springing) * 2.0 / F64(count)
  }

  angle = springing + step * F64(min(joint, count - joint))
  flip = if 2 * joint < count { -1.0 } else { 1.0 }
  Line {
    through: point(flip * center.x, center.y),
    direction: point(flip * angle.cos(), angle.sin()),
  }
}

// How far a point is outside the opening's curve.
fn depth_of(design: Design, place: Point) -> F64 {
  circle = right_circle(design)
  (point(place.x.abs(), place.y) - circle.center).length() - circle.radius
}

fn expect_in_place(design: Design, position: Int, stone: Stone) {
  for index, edge in stone.edges {
    next = stone.edges[(index + 1) % stone.edges.size]
    expect (edge.curve.to - next.curve.from).length() < tolerance

    for fraction in [0.0, 0.3, 0.5, 1.0] {
      place = edge.curve.point_at(fraction)
      from_left = -center_line(design, position - 1).distance_to_left(place)
      from_right = center_line(design, position).distance_to_left(place)
      error = match edge.side {
        :inner | :inner_left | :inner_right => depth_of(design, place)
        :outer | :outer_left | :outer_right => depth_of(design, place) - design.depth
        :top => place.y - design.opening.rise - (design.key_depth else panic("it's flat"))
        :left_joint => from_left - design.mortar / 2.0
        :right_joint => from_right - design.mortar / 2.0
      }

      expect error.abs() < tolerance

      // No part of the stone is in a joint or in the opening.
      expect min(from_left, from_right) > design.mortar / 2.0 - tolerance
      expect depth_of(design, place) > -tolerance
    }
  }
}

// The corner where a face that's `offset` to the left of a joint's center line meets the opening.
fn inner_corner(design: Design, joint: Int, offset: F64) -> Point {
  circle = right_circle(design)
  if 2 * joint == design.stone_count {
    height = (circle.radius.powi(2) - (offset.abs() - circle.center.x).powi(2)).sqrt()
    return point(-offset, circle.center.y + height)
  }

  line = center_line(design, joint)
  reach = (circle.radius.powi(2) - offset * offset).sqrt()
  line.through + line.direction * reach + line.direction.perpendicular() * offset
}

// Whether the inner corners are in order, and far enough apart to cut. If a face misses the opening
// altogether, its corner isn't a number, and the comparisons are false.
fn has_room(design: Design, position: Int) -> Bool {
  half = design.mortar / 2.0
  left = inner_corner(design, position - 1, -half)
  right = inner_corner(design, position, half)
  has_point = design.opening.shape == :pointed and 2 * position - 1 == design.stone_count
  next = if has_point { point(0.0, design.opening.rise) } else { right }
  next.x > left.x and (next - left).length() >= 0.1 - 1e-6
}

// The keystone's first refusal in the order that NOTES.md gives, if the count is right.
fn keystone_problem(design: Design) -> CuttingProblem? {
  if design.key_width is some(width) {
    // Thick mortar can put the keystone's joint below the springing, which `has_room` can't see.
    are_in_order = center_line(design, 1).direction.cross(center_line(design, 0).direction) > 0.0
    if width >= design.opening.span or not (are_in_order and has_room(design, 1)) {
      return :key_too_wide
    }

    if not has_room(design, design.stone_count / 2 + 1) { return :key_too_narrow }
  }

  if design.key_depth is some(depth) {
    // Each face starts level with its neighbor's, along the center line.
    joint = design.stone_count / 2
    (radius, half) = (right_circle(design).radius, design.mortar / 2.0)
    neighbors = ((radius + design.depth).powi(2) - half * half).sqrt()
      - (radius * radius - half * half).sqrt()
    height = design.opening.rise + depth - inner_corner(design, joint, -half).y
    if depth < 0.1 or height / center_line(design, joint).direction.y < neighbors - tolerance {
      return :key_too_shallow
    }
  }

  none
}

fn expect_true_to_the_spec(design: Design) {
  stones = cut_stones(design) catch problem {
    if problem is :lost_stone(position) {
      expect design.key_width is none and not has_room(design, position)
    } else {
      expect keystone_problem(design) == problem
    }

    return
  }

  expect keystone_problem(design) is none
  expect stones[stones.size / 2].edges.any(edge => edge.side == :top)
    == (design.key_depth is not none)
  if design.key_width is some(width) {
    corners = stones[stones.size / 2].edges.map(edge => edge.curve.from).sorted_by(at => at.y)
    expect (corners[0] - corners[1]).length().is_near(width, tolerance)
  }

  expect stones.size == design.stone_count
  for index, stone in stones {
    expect has_room(design, index + 1)
    expect_in_place(design, index + 1, stone)
  }
}

test "the stones keep the opening and leave even joints, unless one has no room" (sample: Sample) {
  expect_true_to_the_spec(sample.design())
}

test "everyday arches" {
  stones = each(1..=12)
  design = each(
    arch(:semicircular, 1200, 600, 250, stones, 10),
    arch(:segmental, 2400, 300, 350, stones, 6),
    arch(:pointed, 1200, 1039, 250, stones, 10),
    arch(:pointed, 400, 900, 150, stones, 3),
  )
  expect cut_stones(design).size == stones
  expect_true_to_the_spec(design)
}

fn Stone.length_of(self, side: Side) -> F64 {
  (@edges.first_where(edge => edge.side == side) else panic("it has that side")).curve.length()
}

test "with no mortar, the stones share the whole curve" {
  stone = cut_stones(arch(:semicircular, 1200, 600, 250, 9, 0))[3]
  expect stone.length_of(:inner).is_near(600.0 * pi / 9.0, tolerance)
  expect stone.length_of(:outer).is_near(850.0 * pi / 9.0, tolerance)
  expect stone.length_of(:left_joint).is_near(250.0, tolerance)
}

test "mortar as thick as the inner chord swallows the stone" {
  // Each of three stones has a chord as long as the radius.
  expect cut_stones(arch(:semicircular, 200, 100, 50, 3, 99)).size == 3
  mortar = each(100, 101, 200, 201, 5000)
  expect cut_stones(arch(:semicircular, 200, 100, 50, 3, mortar)) fails :lost_stone(1)
}

test "a pointed keystone's point is the crown" {
  keystone = cut_stones(arch(:pointed, 400, 400, 100, 5, 10))[2]
  expect keystone.edges.map(edge => edge.side)
    == [:inner_right, :right_joint, :outer_right, :outer_left, :left_joint, :inner_left]
  expect (keystone.edges[0].curve.from - point(0.0, 400.0)).length() < tolerance
}

test "the upright joint can swallow the top stones of a steep arch, and no others" {
  expect cut_stones(arch(:pointed, 200, 1000, 100, 21, 40)).size == 21
  expect cut_stones(arch(:pointed, 200, 1000, 100, 20, 40)) fails :lost_stone(10)
}

test "a stone is lost as soon as its inner edge is under 0.1 mm, and it's the one that's named" {
  stones = each(4, 5, 6)
  var design = arch(:pointed, 100, 65, 30, stones, 0), last_good = design
  loop {
    _ = cut_stones(design) catch _ { break }
    last_good = design
    design.mortar += 0.03
  }

  expect_true_to_the_spec(last_good)
  expect_true_to_the_spec(design)
}

test "a custom keystone is as asked, and keeps the opening and the joints" (sample: KeyedSample) {
  expect_true_to_the_spec(sample.design())
}

test "everyday arches with a narrow or a wide keystone, flat-topped or not" {
  stones = each(3, 9)
  plain = each(
    arch(:semicircular, 1200, 600, 250, stones, 10),
    arch(:segmental, 1200, 200, 250, stones, 10),
    arch(:pointed, 1200, 1000, 250, stones, 10),
  )
  design = Design {
    ..plain,
    key_width: each(0.2, 5.0, 260.0, 1100.0),
    key_depth: each(none, 250.0, 900.0),
  }

  expect cut_stones(design).size == stones
  expect_true_to_the_spec(design)
}

// Near the end of a semicircle, an error in the last place of the radius moves a corner a long way.
test "a keystone as wide as the span is too wide, however large the arch" {
  opening = Opening.of(:semicircular, Exact(each(999_980..=1_000_000)), none, :inch)
  design = Design { opening, depth: 250.0, stone_count: 3, mortar: 0.0, notation: :inch }
  expect cut_stones(Design { ..design, key_width: opening.span }) fails :key_too_wide
}

// The joint rises 4 in 5, so the neighbor's outer corner is 750 * 4 / 5 above the center.
test "a keystone's joints may be exactly as long as its neighbors'" {
  design = Design { ..arch(:semicircular, 1000, 500, 250, 5, 0), key_width: 600.0 }
  keystone = cut_stones(Design { ..design, key_depth: 100.0 })[2]
  expect keystone.length_of(:left_joint).is_near(250.0, tolerance)
  expect cut_stones(Design { ..design, key_depth: 99.999999 }) fails :key_too_shallow
}

test "mortar that's as thick as the span leaves no room beside a keystone" {
  design = Design { ..arch(:semicircular, 2, 1, 1, 3, 2), key_width: 0.02 }
  expect cut_stones(design) fails :key_too_wide
  expect_true_to_the_spec(design)
}

test "a keystone whose flat top is a hair under 0.1 mm is too narrow" {
  opening = Opening.of(:segmental, 999_989, 0.000001, :mm)
  design = Design { opening, depth: 100.0, stone_count: 3, mortar: 0.0, notation: :mm }
  key_width = design.notation.unit.to_millimeters(0.099999)
  expect cut_stones(Design { ..design, key_width, key_depth: 200.0 }) fails :key_too_narrow
}

test "a flat top is true even where its joints are almost level, and 20 km long" {
  design = Design { ..arch(:pointed, 2, 2008, 1, 3, 0), key_width: 1.98, key_depth: 1.0 }
  expect cut_stones(design) succeeds
  expect_true_to_the_spec(design)
}
