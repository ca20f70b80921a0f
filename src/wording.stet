// How an arch and its stones are described, in the terminal and on paper.
import ./arc { Arc }
import ./design { Design }
import ./plane { Rectangle }
import ./stone { Edge, Stone }
import ./units { Notation }

pub fn arch_name(design: Design) -> Text {
  (opening, notation) = (design.opening, design.notation)
  "{opening.shape.name} arch, span {notation.show_in_full(opening.span)}, rise {notation.show_in_full(opening.rise)}"
}

pub fn ring_name(design: Design) -> Text {
  stones = design.stone_count.with_noun("stone", "stones")
  "{stones}, depth {design.notation.show_in_full(design.depth)}, mortar {design.notation.show_in_full(design.mortar)}"
}

// Every dimension that the mason gave, so that no two arches' sheets read alike.
pub fn full_name(design: Design) -> Text {
  var name = "{arch_name(design)}, {ring_name(design)}"
  if design.key_width is some(width) {
    name.add(", key width {design.notation.show_in_full(width)}")
  }

  if design.key_depth is some(depth) {
    name.add(", key depth {design.notation.show_in_full(depth)}")
  }

  name
}

pub fn stone_name(design: Design, position: Int) -> Text {
  "Stone {position} of {design.stone_count}"
}

// Where a stone goes, as seen from the front. A springer is the lowest stone on its side.
pub fn place(design: Design, position: Int) -> Text {
  (on_left, on_right) = (position - 1, design.stone_count - position)
  if on_left == on_right { return "keystone" }

  side = if on_left < on_right { "left" } else { "right" }
  below = min(on_left, on_right)
  if below == 0 { "{side} springer" } else { "{side} side, no. {below + 1} up" }
}

// An edge's length, and for an arc also the straight distance that a rule can check.
pub fn measurements(edge: Edge, notation: Notation) -> List<Text> {
  length = "{edge.side.label} {notation.show_nearest(edge.curve.length())}"
  if edge.curve.is_straight() {
    [length]
  } else {
    [length, "chord {notation.show_nearest(edge.curve.chord())}"]
  }
}

// A line for each edge.
pub fn edge_lines(edges: [Edge], notation: Notation) -> List<Text> {
  edges.sorted_by(edge => Int(edge.side)).map(edge => measurements(edge, notation).join(", "))
}

// Neighboring stones that have the same shape, by position.
pub data Run { first: Int, last: Int }

// Only a custom keystone and the stones at the top of a pointed arch differ from the rest.
pub fn runs(design: Design) -> List<Run> {
  count = design.stone_count
  if design.opening.shape != :pointed and not design.has_custom_keystone() {
    return [Run { first: 1, last: count }]
  }

  per_side = (count - 1) / 2
  var found: List<Run> = [Run { first: 1, last: per_side }]
  for position in per_side + 1..=count - per_side {
    found.push(Run { first: position, last: position })
  }

  found.push(Run { first: count - per_side + 1, last: count })
  found.filter(run => run.first <= run.last)
}

pub fn Run.name(self) -> Text {
  if @first == @last { "Stone {@first}" } else { "Stones {@first} to {@last}, all alike" }
}

// Where to strike the arcs from, and where the supports have to be for the opening to come out
// right.
pub fn setting_out(design: Design) -> List<Text> {
  (arc, notation) = (Arc.of(design.opening), design.notation)
  center = arc.center()
  radii = "Radius: {notation.show_nearest(arc.radius)} inner, {notation.show_nearest(arc.radius + design.depth)} outer"
  centers = match design.opening.shape {
    :semicircular => "Center: the middle of the span, on the springing line"
    :segmental => "Center: {notation.show_nearest(center.y.abs())} below the middle of the span"
    :pointed => "Centers: on the springing line, each {notation.show_nearest(center.x.abs())} past the middle of the span"
  }

  half_joint = notation.show_in_full(design.mortar / 2.0)
  supports = if design.opening.shape == :segmental {
    slope = (90.0 - arc.sweep.to_degrees()).to_fixed(2)
    "{slope} degrees from level, {half_joint} back from the radius through the span's end"
  } else {
    "level, {half_joint} below the springing line"
  }

  [radii, centers, "Supports: {supports}"]
}

// What to order for a keystone, which is measured as it stands in the arch.
pub fn keystone_order(keystone: Stone, notation: Notation) -> Text {
  size = Rectangle.around(keystone.outline()).size()
  block =
    "a block {notation.show_enough_for(size.x)} wide and {notation.show_enough_for(size.y)} high"
  "Keystone: {notation.show_nearest(keystone.base().length())} wide at the opening, from {block}"
}
