// Lengths as the mason writes and reads them. Everything else works in millimeters.
import ./hairs

// `places` is how many decimal places a label needs to show a tenth of a millimeter.
pub table Unit | symbol: Str | size: F64 | places: Int {
  mm           | "mm"        | 1.0       | 1
  cm           | "cm"        | 10.0      | 2
  inch         | "in"        | 25.4      | 3
}

// A number from the command line. It's exact, so "the rise is half the span" needs no tolerance.
pub type Exact = Decimal(6)

pub type Length = Exact where 0 < it <= 1_000_000
pub type Thickness = Exact where 0 <= it <= 1_000_000

pub fn Unit.to_millimeters(self, number: Exact) -> F64 {
  // A centimeter is 10 mm and an inch is 25.4, whatever the table says.
  claim if 0 <= number <= 1_000_000 {
    millimeters = F64(number.units) * match self {
      :mm => 1e-6
      :cm => 10e-6
      :inch => 25.4e-6
    }

    (result - millimeters).abs() <= 1e-14 * millimeters
  }

  F64(number) * @size
}

// How lengths are shown: as decimals in a unit, or as fractions of an inch.
pub table Notation | unit: Unit {
  mm               | :mm
  cm               | :cm
  inch             | :inch
  fractions        | :inch
}

pub table Notation.decimals(unit: Unit) -> Notation {
  :mm   => :mm
  :cm   => :cm
  :inch => :inch
}

// The last place of a label, as a number that the mason can type.
pub fn Notation.last_place(self) -> Exact {
  if self == :fractions { return Exact(1).div(16, :down) }
  Exact.units(10.pow(Exact.places - @unit.places))
}

// The shortest length that a label can show and that's at least this long. It's a number in the
// mason's unit, and forgives no hair. The `show_` functions give text, and each forgives one.
pub fn Notation.round_up(self, millimeters: F64) -> Exact {
  claim not (@unit.to_millimeters(result) < millimeters)

  step = @last_place()
  steps =
    (millimeters / @unit.to_millimeters(step)).floor().to_int() else panic("a length is limited")
  var length = step * steps
  while @unit.to_millimeters(length) < millimeters { length += step }
  length
}

// Shows a length that was worked out, as finely as anyone can cut stone. A half is rounded up, even
// if it came out a hair short, so that equal lengths get the same label.
pub fn Notation.show_nearest(self, millimeters: F64) -> Text {
  length = millimeters / @unit.size + hairs.label_in_unit
  number = if self == :fractions {
    nearest_fraction(length, 16)
  } else {
    length.to_fixed(@unit.places)
  }

  "{number} {@unit.symbol}"
}

// Shows a length that something has to fit in. One that's on a mark stays there, even if it came
// out a hair long.
pub fn Notation.show_enough_for(self, millimeters: F64) -> Text {
  @show_nearest(@unit.to_millimeters(@round_up(millimeters - hairs.label_in_unit * @unit.size)))
}

// Shows a length that the mason gave, or half of one, with nothing rounded away.
pub fn Notation.show_in_full(self, millimeters: F64) -> Text {
  length = millimeters / @unit.size
  is_in_sixty_fourths = length.is_near((length * 64.0).round() / 64.0, hairs.label_in_unit)
  number = if self == :fractions and is_in_sixty_fourths {
    nearest_fraction(length, 64)
  } else {
    length.to_fixed(7).without_trailing_zeros()
  }

  "{number} {@unit.symbol}"
}

// Writes a length to the nearest 1/`bottom`, in lowest terms: 5-3/8, 3/16 or 60. The count of parts
// stays a float, since a radius can have more sixteenths than an Int holds.
fn nearest_fraction(length: F64, bottom: Int) -> Text {
  parts = (length * F64(bottom)).round()
  whole = (parts / F64(bottom)).floor()
  top = (parts - whole * F64(bottom)).to_int() else panic("a length is finite")
  if top == 0 { return whole.to_fixed(0) }

  common = top.gcd(bottom)
  fraction = "{top / common}/{bottom / common}"
  if whole == 0.0 { fraction } else { "{whole.to_fixed(0)}-{fraction}" }
}

expect Notation.all.map(notation => notation.last_place()) == [0.1, 0.01, 0.001, 0.0625]
expect Notation.cm.round_up(123.41) == 12.35
expect Notation.mm.round_up(100.0) == 100
expect Notation.mm.show_nearest(174.46) == "174.5 mm"
expect Notation.cm.show_nearest(174.46) == "17.45 cm"
expect Notation.inch.show_nearest(254.0) == "10.000 in"
expect Notation.mm.show_nearest(250.05 - 1e-12) == "250.1 mm"
expect Notation.mm.show_nearest(250.049999) == "250.0 mm"
expect Notation.mm.show_in_full(1200.0) == "1200 mm"
expect Notation.inch.show_in_full(Unit.inch.to_millimeters(0.375) / 2.0) == "0.1875 in"
