// The outline of one stone's face.
import ./plane { Curve }

// Left and right are as seen from the front, with the stone's inner edge at the bottom.
pub table Side | label: Str {
  inner        | "inner arc"
  outer        | "outer arc"
  left_joint   | "left joint"
  right_joint  | "right joint"
}

pub data Edge { side: Side, curve: Curve }

// Labels show tenths of a millimeter, so a shorter edge counts as gone. This is a hair under 0.1,
// so that rounding can't lose an edge of exactly that length.
const shortest_edge = 0.099999

// The edges run counterclockwise, starting with the right joint.
pub type Stone { pub readonly edges: List<Edge> }
  claim every edge in @edges { edge.curve.chord() >= shortest_edge }

// Returns none if an edge is too short to cut.
pub fn Stone.of(take edges: List<Edge>) -> Stone? {
  if edges.all(edge => edge.curve.chord() >= shortest_edge) { Stone { edges } } else { none }
}
