// A length as it's typed on the command line, which is a decimal or a fraction.
import ./units { Exact, Length, Thickness }

// It only keeps the value, so nothing can depend on how it was typed.
pub data Number { value: Exact }

pub type TypedLength = Number
  where Length.of(it.value) is not none, "has to be more than 0 and at most 1000000"

pub type TypedThickness = Number
  where Thickness.of(it.value) is not none, "has to be from 0 to 1000000"

pub Number is Shown {
  fn text(self) -> Text { @value.text() }
}

pub Number is FromText {
  misfit = "has to be a number with at most 6 decimal places, or a proper fraction such as 3/8 or 72-1/2 whose bottom is 2, 4, 8, 16, 32 or 64"

  fn read(text: Str) -> Number? {
    Number { value: try if text.has('/') { read_fraction(text) } else { Exact.read(text) } }
  }
}

// Reads 3/8 or 72-1/2.
fn read_fraction(text: Str) -> Exact? {
  (left, bottom) = text.cut('/')
  (whole, top) = if left.cut('-') is (before, some(after)) { (before, after) } else { ("0", left) }
  mixed_number(try whole.parse_digits(10), try top.parse_digits(10), try bottom?.parse_digits(10))
}

// Returns none for a fraction that isn't allowed, or a whole number that's too large to hold.
fn mixed_number(whole: Int, top: Int, bottom: Int) -> Exact? {
  // Rule 9: it's exactly the number that was typed.
  claim if result is some(value) { value.units * bottom == (whole * bottom + top) * 1_000_000 }

  claim if 0 <= whole <= 1_000_000 {
    (result is not none) == ([2, 4, 8, 16, 32, 64].has(bottom) and top >= 1 and top < bottom)
  }

  if bottom is not 2 | 4 | 8 | 16 | 32 | 64 or not (1 <= top < bottom) { return none }

  // A sixty-fourth has six decimal places, so nothing is rounded.
  fraction = Exact(top).div(bottom, :down)
  fraction.checked_add(try Exact.from_ratio(whole, 1, :down))
}
