// These also cover suggestions.stet. They read each length from its refusal, as the mason does.
import ./design { Opening }
import ./samples { KeyedSample, Sample, arch }
import ./suggestions { leaves_side_stones, mortar_fits }
import ./typed { Number }
import ./units { Exact }

// The last digit of a label in this notation, as NOTES.md gives it.
table last_digit(notation: Notation) -> Exact {
  :mm        => 0.1
  :cm        => 0.01
  :inch      => 0.001
  :fractions => 0.0625
}

// The number that the mason reads in the refusal, and would type next.
fn number_after(words: Str, reason: Str, notation: Notation) -> Exact {
  (_, some(rest)) = reason.cut_text(words) else panic("it suggests a length")
  [number, symbol, ..] = rest.words().list() else panic("the length has a unit")
  expect symbol == notation.unit.symbol
  (Number.read(number) else panic("it can be typed")).value
}

fn suggested_mortar(design: Design) -> Exact {
  number_after("at most ", cannot_cut(:lost_stone(1), design), design.notation)
}

test "the suggested mortar fits, and the next thickness doesn't" (sample: Sample) {
  for notation in Notation.all {
    design = Design { ..sample.design(), mortar: 10_000.0, notation }
    if not mortar_fits(design, 0.0) { return }

    thickest = suggested_mortar(design)
    expect mortar_fits(design, notation.unit.to_millimeters(thickest))
    expect not mortar_fits(design, notation.unit.to_millimeters(thickest + last_digit(notation)))
  }
}

// By hand, the limit is 200 sin(pi / 6 - asin(0.05 / 100)), which is 99.913 mm or 3.9336 in.
test "the suggestion is the same however far over the limit the mortar was" {
  mortar = each(99.92, 100.0, 25_400_000.0)
  design = Design { ..arch(:semicircular, 200, 100, 50, 3, 0), mortar }
  expect suggested_mortar(design) == 99.9
  expect suggested_mortar(Design { ..design, notation: :cm }) == 9.99
  expect suggested_mortar(Design { ..design, notation: :inch }) == 3.933
  expect suggested_mortar(Design { ..design, notation: :fractions }) == 3.875
}

fn refusal(design: Design) -> Text? {
  _ = ring.cut_stones(design) catch problem { return cannot_cut(problem, design) }
  none
}

fn with_width(design: Design, width: Exact) -> Design {
  Design { ..design, key_width: design.notation.unit.to_millimeters(width) }
}

test "the suggested width works, and the next one doesn't" (
  sample: KeyedSample,
  notation: Notation,
) {
  design = with_width(Design { ..sample.design(), notation, key_depth: none }, 1_000_000)
  reason = cannot_cut(:key_too_wide, design)
  if not reason.starts_with("the keystone") {
    // No width works, so the arch is refused as it is with neither option.
    expect refusal(design.with_plain_keystone()) == reason
    expect refusal(Design { ..sample.design(), notation }) == reason
    return
  }

  widest = number_after("at most ", reason, notation)
  expect ring.cut_stones(with_width(design, widest + last_digit(notation))) fails :key_too_wide
  expect widest == 0 or leaves_side_stones(design, notation.unit.to_millimeters(widest))

  // A narrower keystone may have no inner edge of its own.
  if notation.unit.to_millimeters(widest) >= 0.2 {
    expect ring.cut_stones(with_width(design, widest)) succeeds
  }
}

// Each side's arc is 463.648 mm. A plain arch has 10.5 steps on it, and its keystone needs a step
// to be 0.2 mm more than a joint. The other stones only need 0.1 mm, which leaves room for a
// keystone.
test "a width is suggested if one works, even though the plain arch is refused" {
  plain = Design { ..arch(:pointed, 400, 400, 100, 21, 0), mortar: 43.98 }
  expect ring.cut_stones(plain) fails :lost_stone(11)
  widest = number_after("at most ", cannot_cut(:key_too_wide, with_width(plain, 50)), :mm)
  expect ring.cut_stones(with_width(plain, widest)) succeeds
}

test "the widest keystone is rounded down even where that leaves nothing" {
  opening = Opening.of(:pointed, 0.05, 1000, :mm)
  design = Design { opening, depth: 1.0, stone_count: 3, mortar: 0.0, notation: :mm }
  expect cannot_cut(:key_too_wide, with_width(design, 1)).ends_with("at most 0.0 mm wide")
  expect ring.cut_stones(with_width(design, 0.04)) succeeds

  in_fractions = with_width(Design { ..design, notation: :fractions }, 1)
  expect cannot_cut(:key_too_wide, in_fractions).ends_with("at most 0 in wide")
}

fn with_depth(design: Design, depth: Exact) -> Design {
  Design { ..design, key_depth: design.notation.unit.to_millimeters(depth) }
}

test "the suggested depth works, and the one before doesn't" (
  sample: KeyedSample,
  notation: Notation,
) {
  design = Design { ..sample.design(), notation, key_depth: none }
  _ = ring.cut_stones(design) catch _ { return }

  least =
    number_after("at least ", cannot_cut(:key_too_shallow, with_depth(design, 0.001)), notation)
  expect ring.cut_stones(with_depth(design, least)) succeeds
  expect ring.cut_stones(with_depth(design, least - last_digit(notation))) fails :key_too_shallow
}

// The joint rises 4 in 5, so the neighbor's outer corner is a whole number above the crown.
test "a least depth that a label can show isn't rounded up any further" {
  scale = each(1..=40)
  plain = arch(:semicircular, 10 * scale, 5 * scale, 5 * scale, 3, 0)
  design = with_depth(with_width(plain, Exact(6 * scale)), 0.1)
  expect number_after("at least ", cannot_cut(:key_too_shallow, design), :mm) == Exact(3 * scale)
}

test "a width that's too small isn't blamed if no other would work" {
  plain = arch(:pointed, 2, 3, 1, 3, 2)
  expect ring.cut_stones(with_width(plain, 0.02)) fails :key_too_narrow
  expect refusal(with_width(plain, 0.02)) == refusal(plain)
  expect refusal(plain) is some(reason) and reason.starts_with("2 mm of mortar would swallow")
}
