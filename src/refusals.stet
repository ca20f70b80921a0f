// The words that tell the mason why an arch can't be drawn, and what would work.
import ./booklet { TooManySheets, max_sheets }
import ./design { Design, Shape, ShapeProblem }
import ./ring { CuttingProblem }
import ./suggestions
import ./units { Length, Notation }

pub fn wrong_shape(problem: ShapeProblem, shape: Shape, span: Length, notation: Notation) -> Text {
  half = "half its span ({notation.show_in_full(notation.unit.to_millimeters(span) / 2.0)})"
  match problem {
    :no_rise => "a {shape.name} arch needs a --rise"
    :rise_is_not_half => "a semicircular arch's rise is exactly {half}. A lower arch is segmental, and a higher one is pointed"
    :rise_too_high => "a segmental arch's rise has to be less than {half}"
    :rise_too_low => "a pointed arch's rise has to be more than {half}"
  }
}

const too_small = "even with no mortar, a stone would have an edge under 0.1 mm. Use fewer stones, or check the lengths and their --unit"

pub fn cannot_cut(problem: CuttingProblem, design: Design) -> Text {
  // The width isn't to blame if no other would work, and the plain arch is refused too.
  if problem is :key_too_wide | :key_too_narrow and suggestions.no_width_works(design) {
    plain = design.with_plain_keystone()
    _ = ring.cut_stones(plain) catch plain_problem { return cannot_cut(plain_problem, plain) }
  }

  match problem {
    :wrong_count => "a keystone needs an odd number of stones, 3 or more"
    :lost_stone(position) => lost_stone(position, design)
    :key_too_wide => key_too_wide(design)
    :key_too_narrow => too_small
    :key_too_shallow => key_too_shallow(design)
  }
}

fn lost_stone(position: Int, design: Design) -> Text {
  if not suggestions.mortar_fits(design, 0.0) { return too_small }

  mortar = design.notation.show_in_full(design.mortar)
  thickest = design.notation.show_nearest(suggestions.thickest_mortar(design))
  problem = "{mortar} of mortar would swallow stone {position}, leaving no inner edge to cut"
  "{problem}. With this many stones, the mortar can be at most {thickest}"
}

fn key_too_wide(design: Design) -> Text {
  widest = design.notation.show_nearest(suggestions.greatest_key_width(design))
  "the keystone would swallow the other stones. It can be at most {widest} wide"
}

fn key_too_shallow(design: Design) -> Text {
  least = design.notation.show_nearest(suggestions.shallowest_key_depth(design))
  "the keystone has to be at least {least} deep"
}

pub fn too_many_sheets(excess: TooManySheets) -> Text {
  needed = excess.needed?.with_commas() else "billions of"
  problem = "the templates would take {needed} sheets, and the limit is {max_sheets.with_commas()}"
  "{problem}. Check the lengths and their --unit, or choose a larger --paper"
}
