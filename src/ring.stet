// Divides the ring into stones.
//
// The joints' center lines split the opening's curve into equal steps, from springing to springing.
// Each stone's face is then set back from its center line by half the mortar. The face is parallel
// to that line, and so doesn't itself point at the center, which keeps the joint's thickness even.
//
// A pointed arch's halves meet in a keystone if the count is odd, and otherwise at an upright
// joint.
part keystone

import ./arc { Arc }
import ./design { Design, Opening, StoneCount }
import ./hairs
import ./plane { Curve, point }
import ./stone { Edge, Stone, least_length }

// Why the stones can't be cut. NOTES.md gives the order in which these apply.
pub type CuttingProblem =
  | wrong_count                // A custom keystone needs an odd count, 3 or more.
  | lost_stone(position: Int)  // The mortar swallows it, or an edge is too short to cut anyway.
  | key_too_wide
  | key_too_narrow
  | key_too_shallow

// Returns the stones where they stand in the arch, from left to right. Positions count from 1.
pub fn cut_stones(design: Design) -> List<Stone> {
  claim if succeeds { result.size == design.stone_count }

  // A custom keystone is refused for the count first, and for nothing that wasn't asked for.
  claim (fails CuttingProblem.wrong_count)
    == ((design.key_width is not none or design.key_depth is not none)
      and not (design.stone_count >= 3 and design.stone_count % 2 == 1))
  claim if fails CuttingProblem.key_too_narrow { design.has_custom_keystone() }
  claim if fails CuttingProblem.key_too_wide {
    design.key_width is some(width)
      and not (Ring.of(design, width) is some(ring) and ring.has_side_stones())
  }

  claim if fails CuttingProblem.key_too_shallow {
    design.key_depth is some(depth)
      and Ring.of(design, design.key_width) is some(ring)
      and depth < ring.least_key_depth()
  }

  // No keystone is as wide as the span.
  claim if succeeds and design.key_width is some(width) { not (width >= design.opening.span) }

  count = design.stone_count
  if design.has_custom_keystone() and (count % 2 == 0 or count == 1) {
    fail CuttingProblem.wrong_count
  }

  ring = Ring.of(design, design.key_width) else fail CuttingProblem.key_too_wide
  var stones = List<Stone>()
  for position in 1..=count {
    stones.push(ring.cut(position) else fail ring.blame_for(position))
  }

  if design.key_depth is some(depth) { ring.flatten_top(edit stones[ring.key_position - 1], depth) }
  stones
}

// Where the joints are. It leaves out the keystone's depth, which moves none of them.
pub type Ring {
  opening: Opening,
  arc: Arc,
  depth: F64,
  stone_count: StoneCount,
  half_joint: F64,
  key_position: Int,
  key_joint_angle: F64?,  // It's none unless the keystone has a width of its own.
}

// The width is passed apart from the design, so that a refusal can try others. Returns none if the
// opening has no place for the corners and joints of a keystone that wide.
pub fn Ring.of(design: Design, key_width: F64?) -> Ring? {
  var ring = Ring {
    opening: design.opening,
    arc: Arc.of(design.opening),
    depth: design.depth,
    stone_count: design.stone_count,
    half_joint: design.mortar / 2.0,
    key_position: design.key_position(),
    key_joint_angle: none,
  }

  if key_width is some(width) { ring.key_joint_angle = try ring.key_joint_angle_for(width) }
  ring
}

fn Ring.cut(self, position: Int) -> Stone? { Stone.of(try @stone_at(position)) }

fn Ring.can_cut(self, first: Int, last: Int) -> Bool {
  claim if result {
    every position in first..=last { @cut(position) is not none }
  }

  for position in first..=last {
    if @cut(position) is none { return false }
  }

  true
}

// Why this stone is the first that can't be cut. A keystone's own width sets every stone's, so it
// takes the blame, and it's only too narrow if no other stone is lost.
fn Ring.blame_for(self, position: Int) -> CuttingProblem {
  if @key_joint_angle is none { return :lost_stone(position) }

  is_only_keystone = position == @key_position and @can_cut(position + 1, @stone_count)
  if is_only_keystone { :key_too_narrow } else { :key_too_wide }
}

// A stone's joint face, as the angles at which it meets the inner and the outer arc.
data Face { inner: F64, outer: F64 }

// The angle of a joint's center line. Joint 0 is at the right springing.
fn Ring.joint_angle(self, joint: Int) -> F64 {
  count = @stone_count
  key_angle = @key_joint_angle else return 2.0 * @arc.sweep * F64(joint) / F64(count)
  from_springing = key_angle * F64(min(joint, count - joint)) / F64(@key_joint())
  if 2 * joint < count { from_springing } else { 2.0 * @arc.sweep - from_springing }
}

// The face that's `offset` to the left of a joint's center line.
fn Ring.face(self, joint: Int, offset: F64) -> Face? {
  angle = @joint_angle(joint)
  inner = try @arc.angle_across(offset.abs(), 0.0)
  outer = try @arc.angle_across(offset.abs(), @depth)
  Face { inner: angle + inner.copysign(offset), outer: angle + outer.copysign(offset) }
}

// The upright face that's `x` to the right of a pointed arch's middle.
fn Ring.upright_face(self, x: F64) -> Face? {
  Face { inner: try @arc.angle_above(x, 0.0), outer: try @arc.angle_above(x, @depth) }
}

fn Ring.stone_at(self, position: Int) -> List<Edge>? {
  on_left = position - 1
  on_right = @stone_count - position
  if @opening.shape != :pointed { return @plain_stone(on_right) }
  if on_left == on_right { return @pointed_keystone(on_right) }

  below = min(on_left, on_right)
  is_at_top = (on_left - on_right).abs() == 1
  edges = try if is_at_top { @stone_beside_point(below) } else { @plain_stone(below) }
  if on_left < on_right { mirror_image(edges) } else { edges }
}

fn mirror_image(edges: [Edge]) -> List<Edge> { edges.reversed().map(edge => edge.mirrored()) }

// The stone between this joint and the upright one.
fn Ring.stone_beside_point(self, joint: Int) -> List<Edge>? {
  @outline(try @face(joint, @half_joint), try @upright_face(@half_joint))
}

// The stone from this joint over the point to the matching joint on the left.
fn Ring.pointed_keystone(self, joint: Int) -> List<Edge>? {
  half = try @outline(try @face(joint, @half_joint), try @upright_face(0.0))
  [face, outer, _middle, inner] = half else panic("an outline has four edges")
  right_half = [Edge { ..inner, side: :inner_right }, face, Edge { ..outer, side: :outer_right }]
  right_half + mirror_image(right_half)
}

// The stone between this joint and the next one.
fn Ring.plain_stone(self, joint: Int) -> List<Edge>? {
  @outline(try @face(joint, @half_joint), try @face(joint + 1, -@half_joint))
}

// Returns none if the faces meet before they reach the opening.
fn Ring.outline(self, right: Face, left: Face) -> List<Edge>? {
  if left.inner <= right.inner { return none }

  inner_right = @arc.point_at(right.inner, 0.0)
  outer_right = @arc.point_at(right.outer, @depth)
  outer_left = @arc.point_at(left.outer, @depth)
  inner_left = @arc.point_at(left.inner, 0.0)
  outer = Curve { from: outer_right, to: outer_left, sweep: left.outer - right.outer }
  inner = Curve { from: inner_left, to: inner_right, sweep: right.inner - left.inner }
  [
    Edge { side: :right_joint, curve: Curve { from: inner_right, to: outer_right } },
    Edge { side: :outer, curve: outer },
    Edge { side: :left_joint, curve: Curve { from: outer_left, to: inner_left } },
    Edge { side: :inner, curve: inner },
  ]
}
