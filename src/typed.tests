fn value_of(text: Str) -> Exact? { Number.read(text)?.value }

// A float holds each of these exactly, so it can write the decimal.
test "every fraction that's allowed is read as its decimal, and no other is read" {
  (prefix, whole) = each(("", 0), ("0-", 0), ("1-", 1), ("72-", 72), ("999999-", 999_999))
  for bottom in 0..=130 {
    for top in 0..=130 {
      found = value_of("{prefix}{top}/{bottom}")
      if [2, 4, 8, 16, 32, 64].has(bottom) and top > 0 and top < bottom {
        decimal = (F64(whole) + F64(top) / F64(bottom)).to_fixed(6)
        expect found is not none and found == value_of(decimal)
      } else {
        expect found is none
      }
    }
  }
}

test "a fraction has only digits, a dash and a slash, each in its place" {
  missing = ["/", "1/", "/2", "1-/2", "1-2", "72 1/2"]
  signed = ["-1/2", "+1/2", "-1-1/2", "+1-1/2", "1--1/2", "1-+1/2", "1/-2", "1/+2"]
  decimal = ["1.5-1/2", "1.0/2", "1/2.0", "1e1-1/2"]
  extra = ["1/2/4", "1-1-1/2", "1/2-1", "1/2in", " 1/2", "1/2 ", "½"]
  for text in missing[..] + signed + decimal + extra { expect value_of(text) is none }
}

test "a number that's too large to hold isn't read" {
  huge = each("9223372036855", "9223372036854775807", "99999999999999999999")
  for text in ["{huge}-1/2", "{huge}/2", "1/{huge}"] { expect value_of(text) is none }
  expect value_of("9223372036854-63/64") is none
}

// The dash in an exponent doesn't make it a fraction.
expect value_of("375e-3") == 0.375
