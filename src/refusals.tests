import ./samples { Sample, arch }
import ./units { Exact }

// The last digit of a label in this unit, as NOTES.md gives it.
table last_digit(unit: Unit) -> Exact {
  :mm   => 0.1
  :cm   => 0.01
  :inch => 0.001
}

// The number that the mason reads in the refusal, and would type next.
fn suggested_mortar(design: Design) -> Exact {
  reason = lost_stone(LostStone { position: 1 }, design)
  (_, some(thickness)) = reason.cut_text("at most ") else panic("it suggests a thickness")
  (number, symbol) = thickness.cut(' ')
  expect symbol == design.unit.symbol
  Exact.read(number) else panic("it's a number")
}

test "the suggested mortar fits, and the next thickness doesn't" (sample: Sample) {
  for unit in Unit.all {
    design = Design { ..sample.design(), mortar: 10_000.0, unit }
    if not fits(design, 0.0) { return }

    thickest = suggested_mortar(design)
    expect fits(design, unit.to_millimeters(thickest))
    expect not fits(design, unit.to_millimeters(thickest + last_digit(unit)))
  }
}

// By hand, the limit is 200 sin(pi / 6 - asin(0.05 / 100)), which is 99.913 mm or 3.9336 in.
test "the suggestion is the same however far over the limit the mortar was" {
  mortar = each(99.92, 100.0, 25_400_000.0)
  design = Design { ..arch(:semicircular, 200, 100, 50, 3, 0), mortar }
  expect suggested_mortar(design) == 99.9
  expect suggested_mortar(Design { ..design, unit: :cm }) == 9.99
  expect suggested_mortar(Design { ..design, unit: :inch }) == 3.933
}
