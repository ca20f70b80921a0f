// How an arch and its stones are described, in the terminal and on paper.
import ./design { Design }
import ./stone { Edge, Stone }
import ./units { Unit }

pub fn arch_name(design: Design) -> Text {
  (opening, unit) = (design.opening, design.unit)
  "{opening.shape.name} arch, span {unit.in_full(opening.span)}, rise {unit.in_full(opening.rise)}"
}

pub fn ring_name(design: Design) -> Text {
  stones = design.stone_count.with_noun("stone", "stones")
  "{stones}, depth {design.unit.in_full(design.depth)}, mortar {design.unit.in_full(design.mortar)}"
}

pub fn stone_name(design: Design, position: Int) -> Text {
  "Stone {position} of {design.stone_count}"
}

// Where a stone goes, as seen from the front. A springer is the lowest stone on its side.
pub fn place(design: Design, position: Int) -> Text {
  (on_left, on_right) = (position - 1, design.stone_count - position)
  if on_left == on_right { return "keystone" }

  side = if on_left < on_right { "left" } else { "right" }
  below = min(on_left, on_right)
  if below == 0 { "{side} springer" } else { "{side} side, no. {below + 1} up" }
}

// An edge's length, and for an arc also the straight distance that a rule can check.
pub fn measurements(edge: Edge, unit: Unit) -> List<Text> {
  length = "{edge.side.label} {unit.rounded(edge.curve.length())}"
  if edge.curve.is_straight() {
    [length]
  } else {
    [length, "chord {unit.rounded(edge.curve.chord())}"]
  }
}

// A line for each edge.
pub fn edge_lines(edges: [Edge], unit: Unit) -> List<Text> {
  edges.sorted_by(edge => Int(edge.side)).map(edge => measurements(edge, unit).join(", "))
}

// Neighboring stones that have the same shape, by position.
pub data Run { first: Int, last: Int }

// Only the stones at the top of a pointed arch differ from the rest.
pub fn runs(design: Design) -> List<Run> {
  count = design.stone_count
  if design.opening.shape != :pointed { return [Run { first: 1, last: count }] }

  per_side = (count - 1) / 2
  var found: List<Run> = [Run { first: 1, last: per_side }]
  for position in per_side + 1..=count - per_side {
    found.push(Run { first: position, last: position })
  }

  found.push(Run { first: count - per_side + 1, last: count })
  found.filter(run => run.first <= run.last)
}

pub fn Run.name(self) -> Text {
  if @first == @last { "Stone {@first}" } else { "Stones {@first} to {@last}, all alike" }
}

pub fn cutting_list(design: Design, stones: [Stone]) -> List<Text> {
  var lines: List<Text> = ["A {arch_name(design)}", ring_name(design)]
  for run in runs(design) {
    lines.push("")
    lines.push(run.name())
    for line in edge_lines(stones[run.first - 1].edges, design.unit) { lines.push("  {line}") }
  }

  lines
}
