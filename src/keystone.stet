// A keystone with a width or a depth of its own, in a ring whose count is odd.
//
// A width fixes the two joints beside the keystone, and the steps are then equal from there down to
// each springing. A depth gives it a flat top, and the same joints as it would have without.
part of ring

// The number of the joint on the keystone's right, which is also how many stones are on that side.
fn Ring.key_joint(self) -> Int { @stone_count - @key_position }

// That joint's center line is half the mortar beyond the keystone's corner.
fn Ring.key_joint_angle_for(self, width: F64) -> F64? {
  if width >= @opening.span { return none }

  corner = if @opening.shape == :pointed {
    try @arc.angle_above(width / 2.0, 0.0)
  } else {
    @arc.sweep - try @arc.angle_across(width / 2.0, 0.0)
  }

  corner - try @arc.angle_across(@half_joint, 0.0)
}

// Whether every stone but the keystone can be cut.
pub fn Ring.has_side_stones(self) -> Bool {
  @can_cut(1, @key_position - 1) and @can_cut(@key_position + 1, @stone_count)
}

// Whether the keystone itself can be cut.
pub fn Ring.has_keystone(self) -> Bool { @cut(@key_position) is not none }

// The depth at which the keystone's joints are as long as its neighbors', or the least length if
// that's more. It's a hair under, so that a float's error can't refuse exactly that depth.
pub fn Ring.least_key_depth(self) -> F64 {
  face = @face(@key_joint(), @half_joint) else panic("it has been cut")
  max(@arc.point_at(face.outer, @depth).y - @opening.rise, least_length) - hairs.key_depth_mm
}

// Runs the keystone's joint faces straight on to a level top that's `key_depth` above the crown.
fn Ring.flatten_top(self, edit keystone: Stone, key_depth: F64) {
  if key_depth < @least_key_depth() { fail CuttingProblem.key_too_shallow }

  corner = keystone.curve_on(:right_joint).from
  outward = @arc.outward_at(@joint_angle(@key_joint()))
  level = @opening.rise + key_depth
  reach = corner.x + (level - corner.y) * outward.x / outward.y
  face = Edge { side: :right_joint, curve: Curve { from: corner, to: point(reach, level) } }
  top = Edge { side: :top, curve: Curve { from: point(reach, level), to: point(-reach, level) } }
  edges = keystone.edges.flat_map(edge => match edge.side {
    :right_joint => [face, top, face.mirrored()]
    :inner | :inner_left | :inner_right => [edge]
    :outer | :outer_left | :outer_right | :top | :left_joint => List<Edge>()
  })

  // On a very flat arch, rounding can lose the top of a keystone that only just has an inner edge.
  keystone = Stone.of(edges) else fail CuttingProblem.key_too_narrow
}
