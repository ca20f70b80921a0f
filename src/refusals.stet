// Tells the mason why an arch can't be drawn, and what would work.
import ./booklet { TooManySheets, max_sheets }
import ./design { Design, Shape, ShapeProblem }
import ./ring { KeystoneProblem, LostStone }
import ./units { Length, Unit }

pub fn wrong_shape(problem: ShapeProblem, shape: Shape, span: Length, unit: Unit) -> Text {
  half = "half its span ({unit.in_full(unit.to_millimeters(span) / 2.0)})"
  match problem {
    :no_rise => "a {shape.name} arch needs a --rise"
    :rise_is_not_half => "a semicircular arch's rise is exactly {half}. A lower arch is segmental, and a higher one is pointed"
    :rise_too_high => "a segmental arch's rise has to be less than {half}"
    :rise_too_low => "a pointed arch's rise has to be more than {half}"
  }
}

pub fn too_many_sheets(excess: TooManySheets) -> Text {
  problem = "the templates would take {excess.needed.with_commas()} sheets, and the limit is {max_sheets.with_commas()}"
  "{problem}. Check the lengths and their --unit, or choose a larger --paper"
}

const too_small = "even with no mortar, a stone would have an edge under 0.1 mm. Use fewer stones, or check the lengths and their --unit"

pub fn wrong_keystone(problem: KeystoneProblem) -> Text {
  match problem {
    :wrong_count => "a keystone needs an odd number of stones, 3 or more"
    :too_wide => "the keystone would swallow the other stones"
    :too_narrow => too_small
  }
}

pub fn lost_stone(lost: LostStone, design: Design) -> Text {
  if not fits(design, 0.0) { return too_small }

  unit = design.unit
  problem = "{unit.in_full(design.mortar)} of mortar would swallow stone {lost.position}, leaving no inner edge to cut"
  "{problem}. With this many stones, the mortar can be at most {unit.rounded(thickest_mortar(design))}"
}

fn fits(design: Design, mortar: F64) -> Bool {
  _ = ring.cut_stones(Design { ..design, mortar }) catch _ { return false }
  true
}

// Searches the thicknesses that a label can show, between none, which fits, and the design's own,
// which doesn't.
fn thickest_mortar(design: Design) -> F64 {
  step = design.unit.size / 10.0.powi(design.unit.places)
  var fitting = 0
  var too_thick = (design.mortar / step).ceil().to_int() else panic("a thickness is limited")
  while too_thick - fitting > 1 {
    middle = (fitting + too_thick) / 2
    if fits(design, F64(middle) * step) { fitting = middle } else { too_thick = middle }
  }

  F64(fitting) * step
}
