// Paper sizes, and how a drawing is split across sheets. Lengths are in millimeters.
import ./plane { Point, Rectangle, point }

// Every sheet is upright, so that a printer has no reason to turn or shrink one.
pub table Paper | width: F64 | height: F64 {
  a4            | 210.0      | 297.0
  a3            | 297.0      | 420.0
  a2            | 420.0      | 594.0
  a1            | 594.0      | 841.0
  a0            | 841.0      | 1189.0
  letter        | 215.9      | 279.4
  tabloid       | 279.4      | 431.8
}

pub const margin = 10.0  // Printers can't reach the paper's edge.
const ruler_room = 6.0
const heading_room = 28.0

// How much of the drawing two neighboring sheets both show.
pub const overlap = 10

pub fn Paper.size(self) -> Point { point(@width, @height) }

// The part of a sheet that shows the drawing. It's a whole number of millimeters each way.
pub fn Paper.window(self) -> Rectangle {
  low = point(margin + ruler_room, margin + ruler_room)
  high = point(@width - margin, @height - margin - heading_room)
  Rectangle { low, high: high.map(F64.floor) }
}

// A line of overlapping sheets, either across a drawing or down it.
pub data Strip { count: Int, window: Int }

// Where a sheet's part of the drawing starts. The first sheet's index is 0.
pub fn Strip.start(self, index: Int) -> Int { index * (@window - overlap) }

pub fn Strip.length(self) -> Int { @start(@count - 1) + @window }

pub fn Strip.covering(length: Int, window: Int) -> Strip {
  require length > 0, window > overlap

  // The sheets reach the end of the drawing, and one fewer wouldn't.
  claim result.window == window and result.count >= 1
  claim result.length() >= length
  claim result.count == 1 or result.start(result.count - 2) + window < length

  Strip { count: max((length - overlap).ceil_div(window - overlap), 1), window }
}

// The first sheet starts with the drawing, and each of the others before the last one has ended.
pub proof fn sheets_leave_no_gap(strip: Strip, index: Int) {
  require 0 <= index < 1 << 40, overlap < strip.window < 1 << 20

  claim strip.start(0) == 0
  claim strip.start(index + 1) + overlap == strip.start(index) + strip.window
}

pub data Grid { columns: Strip, rows: Strip }

pub fn Grid.covering(size: Point, paper: Paper) -> Grid {
  window = paper.window().size()
  Grid {
    columns: Strip.covering(rounded_up(size.x), rounded_up(window.x)),
    rows: Strip.covering(rounded_up(size.y), rounded_up(window.y)),
  }
}

fn rounded_up(length: F64) -> Int { length.ceil().to_int() else panic("a length is limited") }

pub fn Grid.sheet_count(self) -> Int { @columns.count * @rows.count }

pub fn Grid.size(self) -> Point { point(F64(@columns.length()), F64(@rows.length())) }

// The part of the grid that one sheet shows. Rows count from the top, though y runs up.
pub fn Grid.part(self, row: Int, column: Int) -> Rectangle {
  left = @columns.start(column)
  top = @rows.length() - @rows.start(row)
  Rectangle {
    low: point(F64(left), F64(top - @rows.window)),
    high: point(F64(left + @columns.window), F64(top)),
  }
}
