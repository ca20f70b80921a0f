import ./ring
import ./samples { Sample, arch }

test "a template is its stone at full size, and lies within its sheets" (
  sample: Sample,
  paper: Paper,
) {
  stones = ring.cut_stones(sample.design()) catch _ { return }
  for stone in stones {
    template = Template.of(stone, paper)
    room = template.grid.size()
    for index, edge in template.edges {
      original = stone.edges[index]
      expect edge.side == original.side and edge.curve.sweep == original.curve.sweep
      for other in 0..stone.edges.size {
        distance = (original.curve.from - stone.edges[other].curve.to).length()
        expect (edge.curve.from - template.edges[other].curve.to).length().is_near(distance, 1e-6)
      }

      for step in 0..=20 {
        place = edge.curve.point_at(F64(step) / 20.0)
        expect min(min(place.x, room.x - place.x), min(place.y, room.y - place.y)) > 2.999
      }
    }
  }
}

test "a wide, shallow stone lies on its side to fit one sheet" {
  template = Template.of(ring.cut_stones(arch(:semicircular, 1200, 600, 60, 9, 10))[0], :a4)
  size = Rectangle.around(template.outline()).size()
  expect template.grid.sheet_count() == 1 and size.y > size.x
}

test "a stone stands on its inner edge if lying down saves nothing" {
  for stone in ring.cut_stones(arch(:pointed, 400, 300, 80, 9, 5)) {
    template = Template.of(stone, :a4)
    base = (Stone.of(template.edges) else panic("it's the same stone")).base()
    expect base.x > 0.0 and base.y.abs() < 1e-9
  }
}
