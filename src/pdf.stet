// Writes line drawings and text as a PDF. Lengths are millimeters from the page's bottom left
// corner.
import ./plane { Curve, Point, Rectangle, point }

const points_per_millimeter = 72.0 / 25.4

// The font is Courier Bold, which every reader has. These are fractions of the font's size.
pub const letter_width = 0.6
pub const capital_height = 0.58

// PDF has no arcs. A Bezier curve that turns this little is off by under a billionth of the radius.
const max_bezier_sweep = 0.1

pub table Pen | settings: Str {
  cutting     | "0.3 w 0 G [] 0 d"
  fine        | "0.15 w 0 G [] 0 d"
  frame       | "0.15 w 0.45 G [] 0 d"
  guide       | "0.15 w 0.45 G [2 1.5] 0 d"
}

pub type Page { commands: Text }

pub fn Page.new() -> Page { Page { commands: "" } }

// Identical stones round alike, so their errors add up around the ring. Five places keep that tiny.
fn number(value: F64) -> Text {
  require value.is_finite()

  value.to_fixed(5).without_trailing_zeros()
}

fn pair(place: Point) -> Text { "{number(place.x)} {number(place.y)}" }

// The commands that trace these curves, each of which starts where the last one ended.
fn path(curves: [Curve]) -> Text {
  var commands = "{pair(curves[0].from)} m\n"
  for curve in curves {
    if curve.is_straight() {
      commands.add("{pair(curve.to)} l\n")
      continue
    }

    for piece in curve.pieces(max_bezier_sweep) {
      (first, second) = control_points(piece)
      commands.add("{pair(first)} {pair(second)} {pair(piece.to)} c\n")
    }
  }

  commands
}

// The usual reach of 4/3 tan(sweep / 4) radii, put in terms of the chord.
fn control_points(arc: Curve) -> (Point, Point) {
  reach = arc.chord() / (3.0 * (arc.sweep / 4.0).cos().powi(2))
  (arc.from + arc.direction_at(0.0) * reach, arc.to - arc.direction_at(1.0) * reach)
}

pub fn Page.line(edit self, from: Point, to: Point, pen: Pen) {
  @commands.add("{pen.settings}\n{path([Curve { from, to }])}S\n")
}

pub fn Page.outline(edit self, curves: [Curve], pen: Pen) {
  @commands.add("{pen.settings}\n{path(curves)}s\n")
}

// Writes ASCII text along the unit vector `direction`, with its baseline beginning at `start`.
pub fn Page.text(
  edit self,
  text: Str,
  start: Point,
  size: F64,
  direction: Point = point(1.0, 0.0),
) {
  escaped = text.replace("\\", "\\\\").replace("(", "\\(").replace(")", "\\)")
  matrix = "{pair(direction)} {pair(direction.perpendicular())} {pair(start)}"
  @commands.add("BT /F1 {number(size)} Tf {matrix} Tm ({escaped}) Tj ET\n")
}

// Writes a level line of text, smaller than `size` if that's what it takes to fit `width`.
pub fn Page.text_within(edit self, text: Str, start: Point, size: F64, width: F64) {
  @text(text, start, min(size, width / (letter_width * F64(text.size))))
}

// Shows part of a larger drawing in `window`, with the drawing's point `corner` at its bottom left.
pub fn Page.show_part(edit self, drawing: Page, corner: Point, window: Rectangle) {
  @commands.add("q {pair(window.low)} {pair(window.size())} re W n\n")
  @commands.add("1 0 0 1 {pair(window.low - corner)} cm\n{drawing.commands}Q\n")
}

// `offsets` has where each object starts in the file. Objects are numbered from 1.
pub type Document { page_size: Point, contents: Text, offsets: List<Int>, page_objects: List<Int> }

const font_object = 1

// The list of pages comes last in the file, but each page has to name it. So object 2 is kept for
// it.
const page_list_object = 2

pub fn Document.new(page_size: Point) -> Document {
  var document = Document { page_size, contents: "%PDF-1.6\n", offsets: [0, 0], page_objects: [] }
  document.write_object(
    font_object,
    "<< /Type /Font /Subtype /Type1 /BaseFont /Courier-Bold /Encoding /WinAnsiEncoding >>",
  )
  document
}

fn Document.write_object(edit self, object: Int, body: Str) {
  @offsets[object - 1] = @contents.size
  @contents.add("{object} 0 obj\n{body}\nendobj\n")
}

fn Document.add_object(edit self, body: Str) -> Int {
  @offsets.push(0)
  object = @offsets.size
  @write_object(object, body)
  object
}

pub fn Document.add_page(edit self, page: Page) {
  scale = points_per_millimeter.to_fixed(9)
  commands = "{scale} 0 0 {scale} 0 0 cm 1 j\n{page.commands}"
  stream = @add_object("<< /Length {commands.size} >>\nstream\n{commands}\nendstream")
  layout = "/MediaBox [0 0 {pair(@page_size * points_per_millimeter)}] /Resources << /Font << /F1 {font_object} 0 R >> >>"
  object =
    @add_object("<< /Type /Page /Parent {page_list_object} 0 R {layout} /Contents {stream} 0 R >>")
  @page_objects.push(object)
}

pub fn Document.finish(take self) -> Text {
  kids = @page_objects.map(object => "{object} 0 R").join("\n")
  @write_object(
    page_list_object,
    "<< /Type /Pages /Count {@page_objects.size} /Kids [\n{kids}\n] >>",
  )

  // PrintScaling asks the print dialog not to shrink the pages to fit.
  catalog = @add_object(
    "<< /Type /Catalog /Pages {page_list_object} 0 R /ViewerPreferences << /PrintScaling /None >> >>"
  )

  table_offset = @contents.size
  entries = @offsets.size + 1
  @contents.add("xref\n0 {entries}\n0000000000 65535 f \n")
  for offset in @offsets { @contents.add("{offset.zero_pad(10)} 00000 n \n") }
  @contents.add(
    "trailer\n<< /Size {entries} /Root {catalog} 0 R >>\nstartxref\n{table_offset}\n%%EOF\n"
  )
  @contents
}
