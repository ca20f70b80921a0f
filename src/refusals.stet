// Tells the mason why an arch can't be drawn, and what would work.
import ./design { Shape, ShapeProblem }
import ./units { Length, Unit }

pub fn wrong_shape(problem: ShapeProblem, shape: Shape, span: Length, unit: Unit) -> Text {
  half = "half its span ({unit.in_full(unit.to_millimeters(span) / 2.0)})"
  match problem {
    :no_rise => "a {shape.name} arch needs a --rise"
    :rise_is_not_half => "a semicircular arch's rise is exactly {half}. A lower arch is segmental, and a higher one is pointed"
    :rise_too_high => "a segmental arch's rise has to be less than {half}"
    :rise_too_low => "a pointed arch's rise has to be more than {half}"
  }
}
