import ./ring
import ./samples { KeyedSample, Sample, arch }
import ./typed { Number }

test "the runs list each stone once, and their stones are alike" (sample: Sample) {
  expect_true_runs(sample.design())
}

test "a custom keystone is listed between its two sides" (sample: KeyedSample) {
  expect runs(sample.design()).map(run => run.last - run.first + 1)
    == [sample.per_side, 1, sample.per_side]
  expect_true_runs(sample.design())
}

fn expect_true_runs(design: Design) {
  stones = ring.cut_stones(design) catch _ { return }

  var next = 1
  for run in runs(design) {
    expect run.first == next and run.last >= next
    next = run.last + 1
    for stone in stones[run.first..run.last] {
      expect stone.edges.size == stones[run.first - 1].edges.size
      for listed in stones[run.first - 1].edges {
        edge = stone.edges.first_where(edge => edge.side == listed.side) else panic("no such side")
        expect edge.curve.length().is_near(listed.curve.length(), 1e-6)
        expect edge.curve.chord().is_near(listed.curve.chord(), 1e-6)
      }
    }
  }

  expect next == design.stone_count + 1
}

fn places(stones: Int) -> List<Text> {
  List.filled_by(stones, index => place(arch(:pointed, 1200, 900, 250, stones, 10), index + 1))
}

expect places(1) == ["keystone"]
expect places(3) == ["left springer", "keystone", "right springer"]

expect places(4)
  == ["left springer", "left side, no. 2 up", "right side, no. 2 up", "right springer"]

test "the setting-out notes of arches with 3-4-5 triangles in them" {
  expect setting_out(arch(:segmental, 800, 200, 100, 7, 5)) == [
    "Radius: 500.0 mm inner, 600.0 mm outer",
    "Center: 300.0 mm below the middle of the span",
    "Supports: 36.87 degrees from level, 2.5 mm back from the radius through the span's end",
  ]
  expect setting_out(arch(:pointed, 400, 400, 100, 7, 10)) == [
    "Radius: 500.0 mm inner, 600.0 mm outer",
    "Centers: on the springing line, each 300.0 mm past the middle of the span",
    "Supports: level, 5 mm below the springing line",
  ]
}

test "the keystone fits its block, and no smaller one" (sample: KeyedSample, notation: Notation) {
  design = sample.design()
  stones = ring.cut_stones(design) catch _ { return }
  keystone = stones[stones.size / 2]
  numbers = keystone_order(keystone, notation).words().filter_map(word => Number.read(word))
  [width, block_width, block_height] = numbers.map(
    number => notation.unit.to_millimeters(number.value)
  ) else panic("it gives three lengths")

  places = keystone.outline()
    .flat_map(curve => List.filled_by(21, step => curve.point_at(F64(step) / 20.0)))
  rounding = notation.unit.to_millimeters(notation.last_place()) / 2.0 + 1e-5
  expect width.is_near(design.key_width else keystone.base().x, rounding)
  expect block_width.is_near(spread(places.map(place => place.x)), rounding)
  expect block_height.is_near(spread(places.map(place => place.y)), rounding)
}

fn spread(numbers: [F64]) -> F64 {
  sorted = numbers.sorted_by(number => number)
  sorted[sorted.size - 1] - sorted[0]
}
