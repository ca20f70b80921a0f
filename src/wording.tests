import ./design { Opening }
import ./ring
import ./samples { KeyedSample, Sample, arch }
import ./typed { Number }
import ./units { Exact }

test "the runs list each stone once, and their stones are alike" (sample: Sample) {
  expect_true_runs(sample.design())
}

test "a custom keystone is listed between its two sides" (sample: KeyedSample) {
  expect runs(sample.design()).map(run => run.last - run.first + 1)
    == [sample.per_side, 1, sample.per_side]
  expect_true_runs(sample.design())
}

fn expect_true_runs(design: Design) {
  stones = ring.cut_stones(design) catch _ { return }

  var next = 1
  for run in runs(design) {
    expect run.first == next and run.last >= next
    next = run.last + 1
    for stone in stones[run.first..run.last] {
      expect stone.edges.size == stones[run.first - 1].edges.size
      for listed in stones[run.first - 1].edges {
        edge = stone.edges.first_where(edge => edge.side == listed.side) else panic("no such side")
        expect edge.curve.length().is_near(listed.curve.length(), 1e-6)
        expect edge.curve.chord().is_near(listed.curve.chord(), 1e-6)
      }
    }
  }

  expect next == design.stone_count + 1
}

fn places(stones: Int) -> List<Text> {
  List.filled_by(stones, index => place(arch(:pointed, 1200, 900, 250, stones, 10), index + 1))
}

expect places(1) == ["keystone"]
expect places(3) == ["left springer", "keystone", "right springer"]

expect places(4)
  == ["left springer", "left side, no. 2 up", "right side, no. 2 up", "right springer"]

test "how to set out arches with 3-4-5 triangles in them" {
  expect setting_out(arch(:segmental, 800, 200, 100, 7, 5)) == [
    "Radius: 500.0 mm inner, 600.0 mm outer",
    "Center: 300.0 mm below the middle of the span",
    "Supports: 36.87 degrees from level, 2.5 mm back from the radius through the span's end",
  ]
  expect setting_out(arch(:pointed, 400, 400, 100, 7, 10)) == [
    "Radius: 500.0 mm inner, 600.0 mm outer",
    "Centers: on the springing line, each 300.0 mm past the middle of the span",
    "Supports: level, 5 mm below the springing line",
  ]
}

// The width at the opening, and the block's width and height, as the mason reads them.
fn ordered_lengths(keystone: Stone, notation: Notation) -> List<Exact> {
  keystone_order(keystone, notation).words().filter_map(word => Number.read(word)?.value)
}

test "the keystone fits its block, and no smaller one" (sample: KeyedSample, notation: Notation) {
  design = sample.design()
  stones = ring.cut_stones(design) catch _ { return }
  keystone = stones[stones.size / 2]
  [width, block_width, block_height] = ordered_lengths(keystone, notation)
      .map(length => notation.unit.to_millimeters(length))
    else panic("it gives three lengths")

  last_place = notation.unit.to_millimeters(notation.last_place())
  expect width.is_near(design.key_width else keystone.base().x, last_place / 2.0 + 1e-5)

  places = keystone.outline()
    .flat_map(curve => List.filled_by(21, step => curve.point_at(F64(step) / 20.0)))
  float_error = 1e-7 * notation.unit.size
  stone_width = spread(places.map(place => place.x)) - float_error
  stone_height = spread(places.map(place => place.y)) - float_error
  expect block_width - last_place < stone_width <= block_width
  expect block_height - last_place < stone_height <= block_height
}

// These joints rise 4 in 5, so the block is exactly 12 by 4, times the scale.
test "a block that's exactly on a mark stays there, and a millionth more goes up" {
  notation = each(Notation.all)
  unit = notation.unit
  for times in [1, 2, 3, 7, 50, 127, 999, 100_000] {
    scale = Exact(times)
    for (deeper, larger) in [(Exact(0), Exact(0)), (Exact.units(1), notation.last_place())] {
      stones = ring.cut_stones(Design {
        opening: Opening.of(:semicircular, scale * 10, none, unit),
        depth: unit.to_millimeters(scale * 2),
        stone_count: 5,
        mortar: 0.0,
        notation,
        key_width: unit.to_millimeters(scale * 6),
        key_depth: unit.to_millimeters(scale * 3 + deeper),
      })

      expect ordered_lengths(stones[2], notation)
        == [scale * 6, scale * 12 + larger, scale * 4 + larger]
    }
  }
}

fn spread(numbers: [F64]) -> F64 {
  sorted = numbers.sorted_by(number => number)
  sorted[sorted.size - 1] - sorted[0]
}
