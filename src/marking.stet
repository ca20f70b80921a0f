// Chooses what's written inside a template: the stone's position, and each edge's length beside it.
import ./design { Design }
import ./labels { Label, Room }
import ./plane { point }
import ./template { Template }
import ./wording

const font_sizes = [5.0, 4.0, 3.2, 2.5, 2.0]

// Uses the largest size at which everything fits. If none does, it keeps what fits at the smallest.
pub fn mark(design: Design, position: Int, template: Template) -> List<Label> {
  empty = Room.inside(template.outline())
  var room = copy empty
  for size in font_sizes {
    room = copy empty
    var fits = room.place(centered(template, title(design, position), size * 1.5))
    if not fits {
      _ = room.place(centered(template, ["{position}"], size * 1.5))
    }

    for edge in template.edges {
      lines = wording.measurements(edge, design.notation)
      if not room.place(labels.along(edge.curve, lines, size)) { fits = false }
    }

    if fits { break }
  }

  room.labels
}

fn title(design: Design, position: Int) -> List<Text> {
  [wording.stone_name(design, position), wording.place(design, position)]
}

// Text in the middle of the stone reads across it, or else along it.
fn centered(template: Template, lines: [Text], size: F64) -> List<Label> {
  [point(1.0, 0.0), point(0.0, 1.0)].map(direction => Label {
    lines,
    center: template.middle,
    direction,
    size,
  })
}
