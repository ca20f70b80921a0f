// Fits text inside a stone's outline, where it's still there once the template is cut out.
import ./pdf { Page, capital_height, letter_width }
import ./plane { Curve, Point, point, polygon }

const line_spacing = 1.2  // In font sizes.
const clearance = 0.4     // Around a label, in millimeters.

// Centered lines of text, which read along the unit vector `direction`.
pub data Label { lines: List<Text>, center: Point, direction: Point, size: F64 }

// Half the width and half the height.
fn Label.reach(self) -> Point {
  letters = @lines.map(line => line.size).max() else panic("a label has a line")
  point(F64(letters) * letter_width, F64(@lines.size) * line_spacing) * (@size / 2.0)
}

fn Label.to_page(self, offset: Point) -> Point { @center + offset.rotate(@direction) }

fn Label.from_page(self, place: Point) -> Point {
  (place - @center).rotate(point(@direction.x, -@direction.y))
}

fn Label.border(self) -> List<Curve> {
  Point { x, y } = @reach()
  polygon([point(-x, -y), point(x, -y), point(x, y), point(-x, y)].map(corner => @to_page(corner)))
}

// Whether any of these straight lines comes too close. A line misses a box if they're apart along
// one of the box's axes, or across the line.
fn Label.touches(self, lines: [Curve]) -> Bool {
  reach = @reach() + point(clearance, clearance)
  lines.any(line => {
    (from, to) = (@from_page(line.from), @from_page(line.to))
    middle = from.mix(to, 0.5)
    half = (to - from) / 2.0
    middle.x.abs() <= reach.x + half.x.abs()
      and middle.y.abs() <= reach.y + half.y.abs()
      and middle.cross(half).abs() <= reach.x * half.y.abs() + reach.y * half.x.abs()
  })
}

pub fn Label.draw(self, edit page: Page) {
  for index, line in @lines {
    rise = (F64(@lines.size - 1) / 2.0 - F64(index)) * line_spacing - capital_height / 2.0
    start = point(-F64(line.size) * letter_width / 2.0, rise) * @size
    page.text(line, @to_page(start), @size, @direction)
  }
}

// The places for a label along the middle of an edge, from the closest to the farthest. A label
// has to stand farther in from a tight curve for its corners to clear it.
pub fn along(edge: Curve, lines: [Text], size: F64) -> List<Label> {
  forward = edge.direction_at(0.5)
  direction = if forward.x < -1e-9 { -forward } else { forward }  // It's never upside down.
  half_height = F64(lines.size) * line_spacing * size / 2.0
  [1.0, 2.5, 5.0].map(gap => Label {
    lines,
    center: edge.point_at(0.5) + forward.perpendicular() * (gap + half_height),
    direction,
    size,
  })
}

// The inside of an outline, and the labels that have been placed there.
pub type Room { walls: List<Curve>, pub readonly labels: List<Label> }

// Arcs are replaced by chords that stay within 0.1 mm of them. Neighboring walls share a corner
// exactly, or the ray in `holds` could slip between two ends that were rounded differently.
pub fn Room.inside(outline: [Curve]) -> Room {
  pieces = outline.flat_map(curve => {
    curvature = curve.sweep.abs() / curve.length()
    if curve.is_straight() { [curve] } else { curve.pieces((8.0 * 0.1 * curvature).sqrt()) }
  })

  Room { walls: polygon(pieces.map(piece => piece.from)), labels: [] }
}

// A point is inside if a ray from it to the right crosses an odd number of walls.
fn Room.holds(self, place: Point) -> Bool {
  crossings = @walls.count(wall => {
    (from, to) = (wall.from - place, wall.to - place)
    (from.y > 0.0) != (to.y > 0.0) and (from.cross(to) > 0.0) == (to.y > 0.0)
  })

  crossings % 2 == 1
}

fn Room.has_space_for(self, label: Label) -> Bool {
  @holds(label.center)
    and not label.touches(@walls)
    and not @labels.any(other => label.touches(other.border()) or other.touches(label.border()))
}

// Places the first of these that fits, and returns whether one did.
pub fn Room.place(edit self, choices: [Label]) -> Bool {
  label = choices.first_where(choice => @has_space_for(choice)) else return false
  @labels.push(label)
  true
}
