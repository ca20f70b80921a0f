import ./plane { Rectangle }

fn square_room() -> Room {
  Room.inside(Rectangle { low: point(0.0, 0.0), high: point(100.0, 100.0) }.outline())
}

// At size 10, this is 30 wide and 12 high.
fn label_at(x: F64, y: F64, size: F64 = 10.0) -> Label {
  Label { lines: ["stone"], center: point(x, y), direction: point(1.0, 0.0), size }
}

test "a label has to be wholly inside the outline" {
  expect square_room().has_space_for(label_at(16.0, 7.0))
  (x, y) = each((14.0, 50.0), (50.0, 95.0), (-50.0, 50.0), (150.0, 50.0), (50.0, 200.0))
  expect not square_room().has_space_for(label_at(x, y))
}

test "labels don't overlap, even when one would hide the other" {
  var room = square_room()
  expect room.place([label_at(50.0, 50.0)])
  expect not room.place([
    label_at(70.0, 55.0),
    label_at(50.0, 50.0, 2.0),
    label_at(50.0, 50.0, 20.0),
  ])
  expect room.place([label_at(50.0, 55.0), label_at(50.0, 63.0)])
  expect room.labels.map(label => label.center.y) == [50.0, 63.0]
}
