// Draws the sheets of one stone's template.
import ./design { Design }
import ./marking
import ./paper { Grid, Paper, margin, overlap }
import ./pdf { Page }
import ./plane { Point, point, polygon }
import ./template { Template }
import ./units { Notation }
import ./wording

const joining_help =
  "Trim the frame's top and left, then lay it on its neighbors' dashed lines so the diamonds match."

// The sheets run left to right along each row, from the top row down.
pub fn draw(design: Design, position: Int, template: Template, paper: Paper) -> List<Page> {
  grid = template.grid
  var stone = Page.new()
  stone.outline(template.outline(), :cutting)
  for label in marking.mark(design, position, template) { label.draw(edit stone) }

  var pages = List<Page>()
  for row in 0..grid.rows.count {
    for column in 0..grid.columns.count {
      var drawing = copy stone
      draw_seams(edit drawing, grid, row, column)

      var page = Page.new()
      page.show_part(drawing, grid.part(row, column).low, paper.window())
      page.outline(paper.window().outline(), :frame)
      draw_heading(edit page, design, position, template, paper)
      draw_sheet_number(edit page, grid, row, column, paper)
      draw_rulers(edit page, design.notation, paper)
      pages.push(page)
    }
  }

  pages
}

// The start of a line of the heading, this far below the top margin.
fn heading_at(paper: Paper, drop: F64) -> Point {
  point(paper.window().low.x, paper.height - margin - drop)
}

// Every sheet has the whole label, since a small stone has no room for it inside the outline.
fn draw_heading(edit page: Page, design: Design, position: Int, template: Template, paper: Paper) {
  width = paper.window().size().x
  title = "{wording.stone_name(design, position)}: {wording.place(design, position)}"
  page.text_within(title, heading_at(paper, 4.0), 5.0, width * 0.62)
  page.text_within(wording.full_name(design), heading_at(paper, 9.0), 3.0, width)

  for index, line in wording.edge_lines(template.edges, design.notation) {
    indent = point(F64(index % 2) * width / 2.0, 0.0)
    start = heading_at(paper, 14.0 + 3.7 * F64(index / 2)) + indent
    page.text_within(line, start, 3.0, width * 0.48)
  }
}

fn draw_sheet_number(edit page: Page, grid: Grid, row: Int, column: Int, paper: Paper) {
  if grid.sheet_count() == 1 { return }

  width = paper.window().size().x
  place = "row {row + 1} of {grid.rows.count}, column {column + 1} of {grid.columns.count}"
  page.text_within(place, heading_at(paper, 4.0) + point(width * 0.66, 0.0), 3.5, width * 0.34)
  page.text_within(joining_help, heading_at(paper, 26.0), 2.5, width)
}

// A seam is where the next sheet's frame lands. Both sheets draw it, each from its own side.
fn draw_seams(edit drawing: Page, grid: Grid, row: Int, column: Int) {
  part = grid.part(row, column)
  (left, right, bottom, top) = (part.low.x, part.high.x, part.low.y, part.high.y)
  if column > 0 {
    draw_seam(edit drawing, point(left, bottom), point(left, top))
  }

  if column < grid.columns.count - 1 {
    x = right - F64(overlap)
    draw_seam(edit drawing, point(x, bottom), point(x, top))
  }

  if row > 0 { draw_seam(edit drawing, point(left, top), point(right, top)) }
  if row < grid.rows.count - 1 {
    y = bottom + F64(overlap)
    draw_seam(edit drawing, point(left, y), point(right, y))
  }
}

fn draw_seam(edit drawing: Page, from: Point, to: Point) {
  drawing.line(from, to, :guide)
  for fraction in [0.15, 0.85] {
    middle = from.mix(to, fraction)
    (across, up) = (point(4.0, 0.0), point(0.0, 4.0))
    drawing.outline(polygon([middle + across, middle + up, middle - across, middle - up]), :fine)
  }
}

// There's a ruler each way, because a printer can stretch a page in just one direction.
fn draw_rulers(edit page: Page, notation: Notation, paper: Paper) {
  unit = notation.unit
  (length, divisions) = if unit == :inch { (4.0 * unit.size, 4) } else { (100.0, 10) }
  window = paper.window()
  draw_ruler(edit page, point(window.low.x, margin), point(length, 0.0), divisions, point(0.0, 2.5))
  draw_ruler(edit page, point(margin, window.low.y), point(0.0, length), divisions, point(2.5, 0.0))

  start = point(window.low.x + length + 3.0, margin + 0.5)
  page.text_within(
    "Print at 100%: each ruler is {notation.show_in_full(length)}",
    start,
    3.0,
    window.high.x - start.x,
  )
}

fn draw_ruler(edit page: Page, start: Point, extent: Point, divisions: Int, tick: Point) {
  page.line(start, start + extent, :fine)
  for division in 0..=divisions {
    place = start + extent * (F64(division) / F64(divisions))
    page.line(place, place + tick, :fine)
  }
}
