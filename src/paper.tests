test "a drawing takes another sheet only when it outgrows the last" {
  expect Paper.a4.window().size() == point(184.0, 243.0)
  expect Grid.covering(point(184.0, 243.0), :a4).sheet_count() == 1
  expect Grid.covering(point(184.01, 243.0), :a4).sheet_count() == 2
  expect Grid.covering(point(358.0, 476.0), :a4).sheet_count() == 4
  expect Grid.covering(point(358.0, 476.01), :a4).sheet_count() == 6
}

type Extent = Int where 1 <= it <= 3000

test "every point is on some sheet, unscaled" (
  paper: Paper,
  width: Extent,
  height: Extent,
  x: Extent,
  y: Extent,
) {
  grid = Grid.covering(point(F64(width), F64(height)), paper)
  place = point(F64(min(x, width)), F64(min(y, height)))
  var is_shown = false
  for row in 0..grid.rows.count {
    for column in 0..grid.columns.count {
      part = grid.part(row, column)
      expect part.size() == paper.window().size()
      if part.low.x <= place.x <= part.high.x and part.low.y <= place.y <= part.high.y {
        is_shown = true
      }
    }
  }

  expect is_shown
}
