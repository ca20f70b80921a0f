// What the mason asks for, and whether the span and rise can make the chosen shape.
import ./units { Length, Notation, Unit }

pub type Shape = semicircular | segmental | pointed

// The hole that the arch stands over, in millimeters.
pub type Opening { pub readonly shape: Shape, pub readonly span: F64, pub readonly rise: F64 }
  claim 4e-7 <= @span <= 3e7 and 4e-7 <= @rise <= 3e7

pub type StoneCount = Int where 1 <= it <= 10_000, "has to be from 1 to 10000"

// Lengths are in millimeters. `notation` is only for showing them.
pub data Design {
  opening: Opening,
  depth: F64,
  stone_count: StoneCount,
  mortar: F64,
  notation: Notation,
  key_width: F64? = none,  // Between the keystone's lowest corners, with the mortar off.
  key_depth: F64? = none,  // From the crown of the opening up to the keystone's flat top.
}

pub fn Design.has_custom_keystone(self) -> Bool { @key_width is not none or @key_depth is not none }

// Positions count from 1, and an arch only has a keystone if its count is odd.
pub fn Design.key_position(self) -> Int { @stone_count / 2 + 1 }

pub fn Design.with_plain_keystone(self) -> Design {
  Design { ..self, key_width: none, key_depth: none }
}

pub type ShapeProblem = no_rise | rise_is_not_half | rise_too_high | rise_too_low

// A semicircle's rise follows from its span, so it may be left out.
pub fn Opening.of(shape: Shape, span: Length, rise: Length?, unit: Unit) -> Opening {
  claim succeeds == match (shape, rise) {
    (:semicircular, none) => true
    (:semicircular, some(height)) => height + height == span
    (:segmental, some(height)) => height + height < span
    (:pointed, some(height)) => height + height > span
    (_, none) => false
  }

  // It's the opening that was asked for.
  claim if succeeds {
    result.shape == shape and identical(result.span, unit.to_millimeters(span)) and match rise {
      some(height) => identical(result.rise, unit.to_millimeters(height))
      none => identical(result.rise, result.span / 2.0)
    }
  }

  width = unit.to_millimeters(span)
  height = rise else {
    if shape != :semicircular { fail ShapeProblem.no_rise }
    return Opening { shape, span: width, rise: width / 2.0 }
  }

  match shape {
    :semicircular => if height * 2 != span { fail ShapeProblem.rise_is_not_half }
    :segmental => if height * 2 >= span { fail ShapeProblem.rise_too_high }
    :pointed => if height * 2 <= span { fail ShapeProblem.rise_too_low }
  }

  Opening { shape, span: width, rise: unit.to_millimeters(height) }
}

expect Opening.of(:semicircular, 1200, none, :mm).rise == 600.0
expect Opening.of(:semicircular, 0.6, 0.3, :inch).shape == :semicircular
expect Opening.of(:segmental, 120, 30, :cm).rise == 300.0
expect Opening.of(:semicircular, 1200, 600.000001, :mm) fails :rise_is_not_half
expect Opening.of(:segmental, 1200, 600, :mm) fails :rise_too_high
expect Opening.of(:pointed, 1200, 600, :mm) fails :rise_too_low
expect Opening.of(:pointed, 1200, none, :mm) fails :no_rise
