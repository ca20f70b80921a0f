// Divides the ring into stones.
//
// The joints' center lines split the opening's curve into equal steps, from springing to springing.
// Each stone's face is then set back from its center line by half the mortar. The face is parallel
// to that line, and so doesn't itself point at the center, which keeps the joint's thickness even.
//
// A pointed arch's halves meet in a keystone if the count is odd, and otherwise at an upright
// joint.
//
// A keystone with a width of its own fixes the two joints beside it, and the steps are then equal
// from there down to each springing. One with a depth of its own has a flat top, and the same
// joints as it would without.
import ./arc { Arc }
import ./design { Design }
import ./plane { Curve, point }
import ./stone { Edge, Stone }

// Why the stones can't be cut. NOTES.md gives the order in which these apply.
pub type CuttingProblem =
  | wrong_count                // A custom keystone needs an odd count, 3 or more.
  | lost_stone(position: Int)  // The mortar swallows it, or an edge is too short to cut anyway.
  | key_too_wide
  | key_too_narrow
  | key_too_shallow

// Returns the stones where they stand in the arch, from left to right. Positions count from 1.
pub fn cut_stones(design: Design) -> List<Stone> {
  claim if succeeds { result.size == design.stone_count }

  // A custom keystone is refused for the count first, and for nothing that wasn't asked for.
  claim (fails CuttingProblem.wrong_count)
    == ((design.key_width is not none or design.key_depth is not none)
      and not (design.stone_count >= 3 and design.stone_count % 2 == 1))
  claim if fails CuttingProblem.key_too_narrow { design.has_custom_keystone() }
  claim if fails CuttingProblem.key_too_wide {
    design.key_width is some(width) and not leaves_side_stones(design, width)
  }

  claim if fails CuttingProblem.key_too_shallow {
    design.key_depth is some(depth) and depth < least_key_depth(design)
  }

  // No keystone is as wide as the span.
  claim if succeeds and design.key_width is some(width) { not (width >= design.opening.span) }

  count = design.stone_count
  if design.has_custom_keystone() and (count % 2 == 0 or count == 1) {
    fail CuttingProblem.wrong_count
  }

  if design.key_width is some(width) {
    if not leaves_side_stones(design, width) { fail CuttingProblem.key_too_wide }
    if not leaves_keystone(design, width) { fail CuttingProblem.key_too_narrow }
  }

  ring = Ring.of(design) else panic("the keystone fits")
  var stones = List<Stone>()
  for index in 0..count {
    position = index + 1
    stones.push(ring.cut(position) else fail CuttingProblem.lost_stone(position))
  }

  if design.key_depth is some(depth) {
    if depth < least_key_depth(design) { fail CuttingProblem.key_too_shallow }

    // On a very flat arch, rounding can lose the top of a keystone that only just has an inner
    // edge.
    edit keystone = stones[design.key_position() - 1]
    keystone = Stone.of(ring.with_flat_top(keystone, depth)) else fail CuttingProblem.key_too_narrow
  }

  stones
}

// The depth at which the keystone's joints are as long as its neighbors', or 0.1 mm if that's more.
// It's a hair under, so that rounding can't refuse exactly that depth.
pub fn least_key_depth(design: Design) -> F64 {
  ring = Ring.of(Design { ..design, key_depth: none }) else panic("the keystone fits")
  face = ring.face(design.stone_count / 2, design.mortar / 2.0) else panic("it has been cut")
  max(ring.arc.point_at(face.outer, design.depth).y - design.opening.rise, 0.1) - 1e-7
}

// Whether every other stone can be cut beside a keystone of this width.
pub fn leaves_side_stones(design: Design, key_width: F64) -> Bool {
  ring = Ring.of(Design { ..design.with_plain_keystone(), key_width }) else return false
  for position in 1..=design.stone_count {
    if position != design.key_position() and ring.cut(position) is none { return false }
  }

  true
}

// Whether a keystone of this width can itself be cut.
pub fn leaves_keystone(design: Design, key_width: F64) -> Bool {
  ring = Ring.of(Design { ..design.with_plain_keystone(), key_width }) else return false
  ring.cut(design.key_position()) is not none
}

// `key_joint` is the angle of the keystone's right joint, if the keystone has a width of its own.
type Ring { arc: Arc, design: Design, key_joint: F64? }

// Returns none if the opening has no place for the keystone's corners and joints.
fn Ring.of(design: Design) -> Ring? {
  arc = Arc.of(design.opening)
  width = design.key_width else return Ring { arc, design, key_joint: none }
  if width >= design.opening.span { return none }

  corner = if design.opening.shape == :pointed {
    try arc.angle_above(width / 2.0, 0.0)
  } else {
    arc.sweep - try arc.angle_across(width / 2.0, 0.0)
  }

  Ring { arc, design, key_joint: corner - try arc.angle_across(design.mortar / 2.0, 0.0) }
}

fn Ring.cut(self, position: Int) -> Stone? { Stone.of(try @stone_at(position)) }

// A stone's joint face, as the angles at which it meets the inner and the outer arc.
data Face { inner: F64, outer: F64 }

// The angle of a joint's center line. Joint 0 is at the right springing.
fn Ring.joint_angle(self, joint: Int) -> F64 {
  count = @design.stone_count
  key_joint = @key_joint else return 2.0 * @arc.sweep * F64(joint) / F64(count)
  from_springing = key_joint * F64(min(joint, count - joint)) / F64(count / 2)
  if 2 * joint < count { from_springing } else { 2.0 * @arc.sweep - from_springing }
}

// The face that's `offset` to the left of a joint's center line.
fn Ring.face(self, joint: Int, offset: F64) -> Face? {
  angle = @joint_angle(joint)
  inner = try @arc.angle_across(offset.abs(), 0.0)
  outer = try @arc.angle_across(offset.abs(), @design.depth)
  Face { inner: angle + inner.copysign(offset), outer: angle + outer.copysign(offset) }
}

// The upright face that's `x` to the right of a pointed arch's middle.
fn Ring.upright_face(self, x: F64) -> Face? {
  Face { inner: try @arc.angle_above(x, 0.0), outer: try @arc.angle_above(x, @design.depth) }
}

fn Ring.stone_at(self, position: Int) -> List<Edge>? {
  on_left = position - 1
  on_right = @design.stone_count - position
  if @design.opening.shape != :pointed { return @plain_stone(on_right) }
  if on_left == on_right { return @pointed_keystone(on_right) }

  below = min(on_left, on_right)
  is_at_top = (on_left - on_right).abs() == 1
  edges = try if is_at_top { @stone_beside_point(below) } else { @plain_stone(below) }
  if on_left < on_right { mirror_image(edges) } else { edges }
}

fn mirror_image(edges: [Edge]) -> List<Edge> { edges.reversed().map(edge => edge.mirrored()) }

// The stone between this joint and the upright one.
fn Ring.stone_beside_point(self, joint: Int) -> List<Edge>? {
  half_joint = @design.mortar / 2.0
  @outline(try @face(joint, half_joint), try @upright_face(half_joint))
}

// The stone from this joint over the point to the matching joint on the left.
fn Ring.pointed_keystone(self, joint: Int) -> List<Edge>? {
  half = try @outline(try @face(joint, @design.mortar / 2.0), try @upright_face(0.0))
  [face, outer, _middle, inner] = half else panic("an outline has four edges")
  right_half = [Edge { ..inner, side: :inner_right }, face, Edge { ..outer, side: :outer_right }]
  right_half + mirror_image(right_half)
}

// The keystone, with its joint faces run straight on to a level top that's `depth` above the crown.
fn Ring.with_flat_top(self, keystone: Stone, depth: F64) -> List<Edge> {
  corner = keystone.curve_on(:right_joint).from
  outward = @arc.outward_at(@joint_angle(@design.stone_count / 2))
  level = @design.opening.rise + depth
  reach = corner.x + (level - corner.y) * outward.x / outward.y
  face = Edge { side: :right_joint, curve: Curve { from: corner, to: point(reach, level) } }
  top = Edge { side: :top, curve: Curve { from: point(reach, level), to: point(-reach, level) } }
  keystone.edges.flat_map(edge => match edge.side {
    :right_joint => [face, top, face.mirrored()]
    :inner | :inner_left | :inner_right => [edge]
    :outer | :outer_left | :outer_right | :top | :left_joint => List<Edge>()
  })
}

// The stone between this joint and the next one.
fn Ring.plain_stone(self, joint: Int) -> List<Edge>? {
  half_joint = @design.mortar / 2.0
  @outline(try @face(joint, half_joint), try @face(joint + 1, -half_joint))
}

// Returns none if the faces meet before they reach the opening.
fn Ring.outline(self, right: Face, left: Face) -> List<Edge>? {
  if left.inner <= right.inner { return none }

  inner_right = @arc.point_at(right.inner, 0.0)
  outer_right = @arc.point_at(right.outer, @design.depth)
  outer_left = @arc.point_at(left.outer, @design.depth)
  inner_left = @arc.point_at(left.inner, 0.0)
  outer = Curve { from: outer_right, to: outer_left, sweep: left.outer - right.outer }
  inner = Curve { from: inner_left, to: inner_right, sweep: right.inner - left.inner }
  [
    Edge { side: :right_joint, curve: Curve { from: inner_right, to: outer_right } },
    Edge { side: :outer, curve: outer },
    Edge { side: :left_joint, curve: Curve { from: outer_left, to: inner_left } },
    Edge { side: :inner, curve: inner },
  ]
}
