// The outline of one stone's face.
import ./hairs
import ./plane { Curve, Point }

// Left and right are as seen from the front, with the stone's inner edge at the bottom. A pointed
// arch's keystone has a left and a right half of each arc. A flat top takes the outer arcs' place.
pub table Side | label: Str        | mirrored: Side {
  inner        | "inner arc"       | :inner
  inner_left   | "left inner arc"  | :inner_right
  inner_right  | "right inner arc" | :inner_left
  outer        | "outer arc"       | :outer
  outer_left   | "left outer arc"  | :outer_right
  outer_right  | "right outer arc" | :outer_left
  top          | "top"             | :top
  left_joint   | "left joint"      | :right_joint
  right_joint  | "right joint"     | :left_joint
}

pub data Edge { side: Side, curve: Curve }

// The matching edge in the other half of the arch.
pub fn Edge.mirrored(self) -> Edge { Edge { side: @side.mirrored, curve: @curve.mirrored() } }

// In millimeters. Labels show tenths of one, so a shorter edge or a shallower top counts as gone.
pub const least_length = 0.1

const shortest_edge = least_length - hairs.edge_mm

expect shortest_edge == 0.099999

// The edges run counterclockwise.
pub type Stone { pub readonly edges: List<Edge> }
  claim every edge in @edges { edge.curve.chord() >= shortest_edge }

// Returns none if an edge is too short to cut.
pub fn Stone.of(take edges: List<Edge>) -> Stone? {
  if edges.all(edge => edge.curve.chord() >= shortest_edge) { Stone { edges } } else { none }
}

pub fn Stone.outline(self) -> List<Curve> { @edges.map(edge => edge.curve) }

pub fn Stone.curve_on(self, side: Side) -> Curve {
  (@edges.first_where(edge => edge.side == side) else panic("the stone has that side")).curve
}

// The vector from the left inner corner to the right one.
pub fn Stone.base(self) -> Point { @curve_on(:right_joint).from - @curve_on(:left_joint).to }

// Halfway from the middle of the inner edge to the middle of the outer one.
pub fn Stone.middle(self) -> Point {
  inner = @halfway_along(:inner) else @curve_on(:inner_right).from
  outer = @halfway_along(:outer) else @halfway_along(:top) else @curve_on(:outer_right).to
  inner.mix(outer, 0.5)
}

// Returns none if the stone has no such side.
pub fn Stone.halfway_along(self, side: Side) -> Point? {
  (try @edges.first_where(edge => edge.side == side)).curve.point_at(0.5)
}
