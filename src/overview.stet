// The first page: the whole arch in small, above the cutting list.
import ./design { Design }
import ./labels { Label, Room }
import ./paper { Paper, margin }
import ./pdf { Page }
import ./plane { Curve, Point, Rectangle, point }
import ./stone { Stone }

const line_height = 4.2

pub fn draw(design: Design, stones: [Stone], cutting_list: [Text], paper: Paper) -> Page {
  (left, right, top) = (2.0 * margin, paper.width - 2.0 * margin, paper.height - 2.0 * margin)
  var page = Page.new()
  page.text_within("Overview, not at full size", point(left, top), 6.0, right - left)
  caption =
    "Seen from the front. The dashed lines are the span, on the springing line, and the rise."
  page.text_within(caption, point(left, top - 6.0), 3.0, right - left)

  list_top = 2.0 * margin + line_height * F64(cutting_list.size - 1)
  for index, line in cutting_list {
    if line.is_empty() { continue }
    page.text_within(line, point(left, list_top - line_height * F64(index)), 3.2, right - left)
  }

  area = Rectangle { low: point(left, list_top + 12.0), high: point(right, top - 14.0) }
  draw_arch(edit page, design, stones, area)
  page
}

fn draw_arch(edit page: Page, design: Design, stones: [Stone], area: Rectangle) {
  half_span = design.opening.span / 2.0
  guides: List<Curve> = [
    Curve { from: point(-half_span, 0.0), to: point(half_span, 0.0) },
    Curve { from: point(0.0, 0.0), to: point(0.0, design.opening.rise) },
  ]
  view = View.fitting(Rectangle.around(guides + stones.flat_map(stone => stone.outline())), area)

  for guide in guides {
    page.line(view.show(guide.from), view.show(guide.to), :guide)
  }

  for index, stone in stones {
    outline = stone.outline().map(curve => curve.moved(place => view.show(place)))
    page.outline(outline, :fine)

    var room = Room.inside(outline)
    middle = view.show(stone.middle())
    fits = room.place([5.0, 3.5, 2.5, 1.8].map(size => number(index + 1, middle, size)))
    for label in room.labels { label.draw(edit page) }

    // No stone is higher than a flat top, and there's space between the area and the caption.
    if not fits and stone.halfway_along(:top) is some(top) {
      number(index + 1, view.show(top) + point(0.0, 2.5), 3.5).draw(edit page)
    }
  }
}

fn number(position: Int, center: Point, size: F64) -> Label {
  Label { lines: ["{position}"], center, direction: point(1.0, 0.0), size }
}

data View { scale: F64, shift: Point }

fn View.fitting(subject: Rectangle, area: Rectangle) -> View {
  scale = min(area.size().x / subject.size().x, area.size().y / subject.size().y)
  View { scale, shift: area.middle() - subject.middle() * scale }
}

fn View.show(self, place: Point) -> Point { place * @scale + @shift }
