// Chooses what's written inside a template: the stone's position, and each edge's length beside it.
import ./design { Design }
import ./labels { Label, Room }
import ./plane { Point, point }
import ./template { Template }
import ./wording

// The ways that a title can read on the sheet, whichever way up the stone is drawn.
const level = point(1.0, 0.0)
const upright = point(0.0, 1.0)

// How many times larger a title is than the lengths.
const usual_title_scale = 1.5
const reduced_title_scale = 1.25

// `size` is the lengths' font size. The title reads in the first of its directions that fits.
data Style {
  size: F64,
  title_scale: F64 = usual_title_scale,
  title_directions: List<Point> = [level, upright],
}

const smallest = Style { size: 2.0 }

// In order of preference. A title that only just fits can take the lengths' places, so the last two
// turn it, or else make it smaller.
const styles: List<Style> = [
  Style { size: 5.0 },
  Style { size: 4.0 },
  Style { size: 3.2 },
  Style { size: 2.5 },
  smallest,
  Style { ..smallest, title_directions: [upright] },
  Style { ..smallest, title_scale: reduced_title_scale, title_directions: [level] },
]

// Uses the first style in which everything fits. If there's none, it keeps what fits in `smallest`.
pub fn mark(design: Design, position: Int, template: Template) -> List<Label> {
  empty = Room.inside(template.outline())
  var fallback = List<Label>()
  for style in styles {
    var room = copy empty
    if place_all(edit room, design, position, template, style) { return room.labels }
    if style == smallest { fallback = room.labels }
  }

  fallback
}

// Places the title and then the lengths, and returns whether they all fit.
fn place_all(
  edit room: Room,
  design: Design,
  position: Int,
  template: Template,
  style: Style,
) -> Bool {
  var fits = room.place(centered(template, title(design, position), style))
  if not fits { _ = room.place(centered(template, ["{position}"], style)) }

  for edge in template.edges {
    lines = wording.measurements(edge, design.notation)
    if not room.place(labels.along(edge.curve, lines, style.size)) { fits = false }
  }

  fits
}

fn title(design: Design, position: Int) -> List<Text> {
  [wording.stone_name(design, position), wording.place(design, position)]
}

fn centered(template: Template, lines: [Text], style: Style) -> List<Label> {
  style.title_directions.map(direction => Label {
    lines,
    center: template.middle,
    direction,
    size: style.size * style.title_scale,
  })
}
