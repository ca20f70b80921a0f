// Chooses what's written inside a template: the stone's position, and each edge's length beside it.
import ./design { Design }
import ./labels { Label, Room }
import ./plane { Point, point }
import ./template { Template }
import ./wording

const smallest_size = 2.0
const font_sizes = [5.0, 4.0, 3.2, 2.5, smallest_size]

// The ways that a title can read on the sheet, whichever way up the stone is drawn.
const level = point(1.0, 0.0)
const upright = point(0.0, 1.0)

// The title reads in the first of `directions` that fits.
data TitleStyle { size: F64, directions: List<Point> }

// Uses the largest size at which everything fits. If none does, it keeps what fits at the smallest.
pub fn mark(design: Design, position: Int, template: Template) -> List<Label> {
  empty = Room.inside(template.outline())
  var room = copy empty
  for size in font_sizes {
    room = copy empty
    style = TitleStyle { size: size * 1.5, directions: [level, upright] }
    if place_all(edit room, design, position, template, style, size) { return room.labels }
  }

  // A title that only just fits can take the lengths' places. So it's turned, or else made smaller.
  for style in [
    TitleStyle { size: smallest_size * 1.5, directions: [upright] },
    TitleStyle { size: smallest_size * 1.25, directions: [level] },
  ] {
    var retry = copy empty
    if place_all(edit retry, design, position, template, style, smallest_size) {
      return retry.labels
    }
  }

  room.labels
}

// Places the title and then the lengths, and returns whether they all fit.
fn place_all(
  edit room: Room,
  design: Design,
  position: Int,
  template: Template,
  style: TitleStyle,
  size: F64,
) -> Bool {
  var fits = room.place(centered(template, title(design, position), style))
  if not fits { _ = room.place(centered(template, ["{position}"], style)) }

  for edge in template.edges {
    lines = wording.measurements(edge, design.notation)
    if not room.place(labels.along(edge.curve, lines, size)) { fits = false }
  }

  fits
}

fn title(design: Design, position: Int) -> List<Text> {
  [wording.stone_name(design, position), wording.place(design, position)]
}

fn centered(template: Template, lines: [Text], style: TitleStyle) -> List<Label> {
  style.directions.map(direction => Label {
    lines,
    center: template.middle,
    direction,
    size: style.size,
  })
}
