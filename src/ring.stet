// Divides the ring into stones.
//
// The joints' center lines split the opening's curve into equal steps, from springing to springing.
// Each stone's face is then set back from its center line by half the mortar. The face is parallel
// to that line, and so doesn't itself point at the center, which keeps the joint's thickness even.
import ./arc { Arc }
import ./design { Design }
import ./plane { Curve }
import ./stone { Edge, Stone }

// The mortar leaves nothing of this stone's inner edge, or an edge is too short to cut anyway.
pub data LostStone { position: Int }

// Returns the stones where they stand in the arch, from left to right. Positions count from 1.
pub fn cut_stones(design: Design) -> List<Stone> {
  require design.opening.shape != :pointed
  claim if succeeds { result.size == design.stone_count }

  ring = Ring { arc: Arc.of(design.opening), design }
  var stones = List<Stone>()
  for index in 0..design.stone_count {
    position = index + 1
    edges = ring.plain_stone(design.stone_count - position) else fail LostStone { position }
    stones.push(Stone.of(edges) else fail LostStone { position })
  }

  stones
}

type Ring { arc: Arc, design: Design }

// A stone's joint face, as the angles at which it meets the inner and the outer arc.
data Face { inner: F64, outer: F64 }

// The angle of a joint's center line. Joint 0 is at the right springing.
fn Ring.joint_angle(self, joint: Int) -> F64 {
  2.0 * @arc.sweep * F64(joint) / F64(@design.stone_count)
}

// The face that's `offset` to the left of a joint's center line.
fn Ring.face(self, joint: Int, offset: F64) -> Face? {
  angle = @joint_angle(joint)
  inner = try @arc.angle_across(offset.abs(), 0.0)
  outer = try @arc.angle_across(offset.abs(), @design.depth)
  Face { inner: angle + inner.copysign(offset), outer: angle + outer.copysign(offset) }
}

// The stone between this joint and the next one.
fn Ring.plain_stone(self, joint: Int) -> List<Edge>? {
  half_joint = @design.mortar / 2.0
  @outline(try @face(joint, half_joint), try @face(joint + 1, -half_joint))
}

// Returns none if the faces meet before they reach the opening.
fn Ring.outline(self, right: Face, left: Face) -> List<Edge>? {
  if left.inner <= right.inner { return none }

  inner_right = @arc.point_at(right.inner, 0.0)
  outer_right = @arc.point_at(right.outer, @design.depth)
  outer_left = @arc.point_at(left.outer, @design.depth)
  inner_left = @arc.point_at(left.inner, 0.0)
  outer = Curve { from: outer_right, to: outer_left, sweep: left.outer - right.outer }
  inner = Curve { from: inner_left, to: inner_right, sweep: right.inner - left.inner }
  [
    Edge { side: :right_joint, curve: Curve { from: inner_right, to: outer_right } },
    Edge { side: :outer, curve: outer },
    Edge { side: :left_joint, curve: Curve { from: outer_left, to: inner_left } },
    Edge { side: :inner, curve: inner },
  ]
}
