import ./paper { Paper }
import ./ring
import ./samples { KeyedSample, Sample, arch }
import ./units { Notation }

fn marks_on(design: Design, position: Int) -> List<Label> {
  mark(design, position, Template.of(ring.cut_stones(design)[position - 1], :a4))
}

test "an everyday stone has its position inside it, and each length beside its own edge" {
  design = each(
    arch(:semicircular, 1200, 600, 250, 9, 10),
    arch(:semicircular, 900, 450, 215, 19, 10),
    arch(:semicircular, 600, 300, 100, 1, 10),
    arch(:segmental, 2400, 300, 350, 15, 6),
    arch(:pointed, 1200, 1000, 250, 9, 10),
    arch(:pointed, 1200, 1000, 250, 10, 10),
    arch(:pointed, 500, 450, 110, 9, 10),  // The keystone's point is level with its middle.
  )
  for index, stone in ring.cut_stones(design) {
    template = Template.of(stone, :a4)
    marks = mark(design, index + 1, template)
    expect marks[0].lines[0] == "Stone {index + 1} of {design.stone_count}"
    expect marks.size == 1 + stone.edges.size
    for label in marks[1..] {
      nearest = template.edges.min_by(edge => (edge.curve.point_at(0.5) - label.center).length())
        else panic("a stone has edges")
      expect label.direction.x > -1e-6  // It isn't upside down.
      expect label.lines == wording.measurements(nearest, :mm)
    }
  }
}

test "a narrow stone has its position written along it" {
  title = marks_on(arch(:semicircular, 600, 300, 215, 61, 2), 31)[0]
  expect title.lines == ["Stone 31 of 61", "keystone"] and title.direction == point(0.0, 1.0)
}

test "a small stone has just its number, and a tiny one has nothing" {
  expect marks_on(arch(:semicircular, 60, 30, 10, 9, 1), 4).map(label => label.lines.join(" "))
    == ["4"]
  expect marks_on(arch(:semicircular, 6, 3, 1, 9, 0), 4).is_empty()
}

test "a title isn't made smaller if that wouldn't make everything fit" {
  expect marks_on(arch(:semicircular, 60, 30, 10, 9, 1), 4)[0].size == 3.0
}

test "a shallow keystone has all its lengths on every paper" {
  design = Design {
    ..arch(:semicircular, 480, 240, 80, 5, 8),
    key_width: 360.0,
    key_depth: each(28.0, 23.0, 29.0),
  }

  template = Template.of(ring.cut_stones(design)[2], each(Paper.all))
  expect mark(design, 3, template).map(label => label.lines[0].cut(' ').0).join(" ")
    == "Stone right top left inner"
}

// NOTES.md only excuses a stone with an edge under 45 mm, or a flat top under 20 mm deep.
fn expect_fully_marked(design: Design, position: Int, paper: Paper) {
  stones = ring.cut_stones(design) catch _ { return }
  stone = stones[position - 1]
  if stone.edges.any(edge => edge.curve.length() < 45.0) { return }
  if position == design.key_position() and design.key_depth is some(depth) and depth < 20.0 {
    return
  }

  written = mark(design, position, Template.of(stone, paper)).map(label => label.lines)
  expect written.any(lines => lines[0] == "Stone {position} of {design.stone_count}")
  for edge in stone.edges {
    expect written.has(wording.measurements(edge, design.notation))
  }
}

test "only a small stone lacks its position or a length" (
  plain: Sample,
  keyed: KeyedSample,
  notation: Notation,
  paper: Paper,
) {
  for design in [plain.design(), keyed.design()] {
    for run in wording.runs(design) {
      expect_fully_marked(Design { ..design, notation }, run.first, paper)
    }
  }
}

// Labels only crowd each other in narrow bands of depth, which a generated depth would miss.
test "a flat-topped keystone is fully marked at every depth from 20 mm" (
  sample: KeyedSample,
  notation: Notation,
  paper: Paper,
) {
  for halves in 40..=100 {
    design = Design { ..sample.design(), depth: 15.0, key_depth: F64(halves) / 2.0, notation }
    expect_fully_marked(design, design.key_position(), paper)
  }
}

// This stone is about 45.5 mm square, and is "right side, no. 1000 up".
test "the longest title leaves room for the lengths" {
  expect_fully_marked(arch(:semicircular, 58_000, 29_000, 46, 2001, 0), 1002, :a4)
}
