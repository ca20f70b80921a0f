import ./typed { Number }

fn inches(length: Exact) -> F64 { Unit.inch.to_millimeters(length) }

test "a measurement goes to the nearest sixteenth, with halves going up" {
  (length, label) = each<(Exact, Str)>(
    (5.362, "5-3/8 in"),
    (0.1875, "3/16 in"),
    (60, "60 in"),
    (0, "0 in"),
    (0.031249, "0 in"),
    (0.03125, "1/16 in"),
    (7.968749, "7-15/16 in"),
    (7.96875, "8 in"),
  )
  expect Notation.fractions.show_nearest(inches(length)) == label
}

test "a length is only shown in full as a fraction if nothing is lost" {
  (length, label) = each<(Exact, Str)>(
    (0, "0 in"),
    (0.015625, "1/64 in"),
    (72.5, "72-1/2 in"),
    (48.1, "48.1 in"),
    (0.000001, "0.000001 in"),
    (999_999.984375, "999999-63/64 in"),
    (999_999.984376, "999999.984376 in"),
  )
  expect Notation.fractions.show_in_full(inches(length)) == label
}

expect Notation.fractions.show_in_full(inches(0.015625) / 2.0) == "0.0078125 in"
expect Notation.fractions.show_in_full(inches(0.125001) / 2.0) == "0.0625005 in"

// The steepest pointed arch has a radius of about this size.
expect Notation.fractions.show_nearest(2.0.powi(60) * 25.4) == "1152921504606846976 in"

// What the mason would get by typing a label back in. A fraction has to be in lowest terms.
fn read_back(label: Str) -> Exact {
  number = label.strip_suffix(" in") else panic("it's in inches")
  if number.cut('/') is (front, some(_)) {
    expect front[front.size - 1] is '1' | '3' | '5' | '7' | '9' and not front.starts_with("0")
  }

  (Number.read(number) else panic("it can be typed")).value
}

// The answers are worked out in whole millionths, with no floats.
test "every sixty-fourth is shown as the rules say, and so are the lengths beside it" {
  whole = each(0, 1, 8, 72, 4095, 999_999)
  for sixty_fourths in 1..=64 {
    for off in [-1, 0, 1] {
      length = Exact(whole) + Exact.units(sixty_fourths * 15_625 + off)
      label = Notation.fractions.show_nearest(inches(length))
      expect read_back(label).units == (length.units + 31_250) / 62_500 * 62_500
      expect not label.contains(".")

      in_full = Notation.fractions.show_in_full(inches(length))
      expect read_back(in_full) == length and in_full.contains(".") == (off != 0)
    }
  }
}
