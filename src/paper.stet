// Paper sizes, and how a drawing is split across sheets. Lengths are in millimeters.
part proofs/paper

import ./plane { Point, Rectangle, point }

// Every sheet is upright, so that a printer has no reason to turn or shrink one.
pub table Paper | width: F64 | height: F64 {
  a4            | 210.0      | 297.0
  a3            | 297.0      | 420.0
  a2            | 420.0      | 594.0
  a1            | 594.0      | 841.0
  a0            | 841.0      | 1189.0
  letter        | 215.9      | 279.4
  tabloid       | 279.4      | 431.8
}

pub const margin = 10.0  // Printers can't reach the paper's edge.
const ruler_room = 6.0
const heading_room = 28.0

// How much of the drawing two neighboring sheets both show.
pub const overlap = 10

pub fn Paper.size(self) -> Point { point(@width, @height) }

// The part of a sheet that shows the drawing. It's a whole number of millimeters each way.
pub fn Paper.window(self) -> Rectangle {
  low = point(margin + ruler_room, margin + ruler_room)
  high = point(@width - margin, @height - margin - heading_room)
  Rectangle { low, high: high.map(F64.floor) }
}

// A line of overlapping sheets, either across a drawing or down it.
pub data Strip { count: Int, window: Int }

// Where a sheet's part of the drawing starts. The first sheet's index is 0.
pub fn Strip.start(self, index: Int) -> Int { index * (@window - overlap) }

pub fn Strip.length(self) -> Int { @start(@count - 1) + @window }

pub fn Strip.covering(length: Int, window: Int) -> Strip {
  require length > 0, window > overlap

  // The sheets reach the end of the drawing, and one fewer wouldn't.
  claim result.window == window and result.count >= 1
  claim result.length() >= length
  claim result.count == 1 or result.start(result.count - 2) + window < length

  Strip { count: max((length - overlap).ceil_div(window - overlap), 1), window }
}

// The first sheet starts with the drawing, and each of the others before the last one has ended.
pub proof fn sheets_leave_no_gap(strip: Strip, index: Int) {
  require 0 <= index < 1 << 40, overlap < strip.window < 1 << 20

  claim strip.start(0) == 0
  claim strip.start(index + 1) + overlap == strip.start(index) + strip.window
}

// A float holds every whole number up to here exactly.
spec fn Strip.is_exact(self) -> Bool {
  @count >= 1 and @window > overlap and @count * (@window - overlap) + overlap <= 1 << 50
}

pub type Grid { pub readonly columns: Strip, pub readonly rows: Strip }
  claim @columns.is_exact() and @rows.is_exact()

// The tallest stone that the limits on lengths allow is about 4e13 mm. A flat top can be wider,
// but the booklet refuses that first.
pub fn Grid.covering(size: Point, paper: Paper) -> Grid {
  require 0.0 < size.x <= 1e15, 0.0 < size.y <= 1e15

  // The grid is as large as the drawing, and each of its parts fills the paper's window.
  claim result.size().x >= size.x and result.size().y >= size.y
  claim point(F64(result.columns.window), F64(result.rows.window)) == paper.window().size()

  window = paper.window().size()
  proof window_is_whole(paper)
  Grid { columns: strip_over(size.x, window.x), rows: strip_over(size.y, window.y) }
}

fn strip_over(length: F64, window: F64) -> Strip {
  require 0.0 < length <= 1e15, 0.0 < window <= 1e6

  claim result.is_exact() and result.window == whole_mm_covering(window)
  claim F64(result.length()) >= length

  Strip.covering(whole_mm_covering(length), whole_mm_covering(window))
}

fn whole_mm_covering(length: F64) -> Int {
  claim if 0.0 <= length <= 1e15 {
    0 <= result <= 1_000_000_000_000_010 and F64(result) >= length
  }

  claim if 0.0 <= length <= 1e6 { result <= 1_000_001 }

  length.ceil().to_int() else panic("a length is limited")
}

pub fn Grid.sheet_count(self) -> Int { @columns.count * @rows.count }

pub fn Grid.size(self) -> Point { point(F64(@columns.length()), F64(@rows.length())) }

// The part of the grid that one sheet shows. Rows count from the top, though y runs up.
pub fn Grid.part(self, row: Int, column: Int) -> Rectangle {
  require 0 <= row < @rows.count, 0 <= column < @columns.count

  // It's the window's size, so nothing is scaled or cut off to fit.
  claim result.size() == point(F64(@columns.window), F64(@rows.window))

  left = @columns.start(column)
  top = @rows.length() - @rows.start(row)
  Rectangle {
    low: point(F64(left), F64(top - @rows.window)),
    high: point(F64(left + @columns.window), F64(top)),
  }
}

spec fn shows(part: Rectangle, place: Point) -> Bool {
  part.low.x <= place.x <= part.high.x and part.low.y <= place.y <= part.high.y
}

// Nothing is lost between sheets.
pub proof fn every_point_is_on_a_sheet(grid: Grid, place: Point) {
  require 0.0 <= place.x <= grid.size().x, 0.0 <= place.y <= grid.size().y

  claim any row in 0..grid.rows.count {
    any column in 0..grid.columns.count { shows(grid.part(row, column), place) }
  }

  // This is the sheet that shows it.
  column = grid.columns.last_from(place.x, grid.columns.count - 1)
  row = grid.rows.count - 1 - grid.rows.last_from(place.y, grid.rows.count - 1)
  prove shows(grid.part(row, column), place)
}
