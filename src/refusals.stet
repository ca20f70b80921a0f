// Tells the mason why an arch can't be drawn, and what would work.
import ./booklet { TooManySheets, max_sheets }
import ./design { Design, Shape, ShapeProblem }
import ./ring { CuttingProblem, Ring }
import ./units { Exact, Length, Notation }

pub fn wrong_shape(problem: ShapeProblem, shape: Shape, span: Length, notation: Notation) -> Text {
  half = "half its span ({notation.in_full(notation.unit.to_millimeters(span) / 2.0)})"
  match problem {
    :no_rise => "a {shape.name} arch needs a --rise"
    :rise_is_not_half => "a semicircular arch's rise is exactly {half}. A lower arch is segmental, and a higher one is pointed"
    :rise_too_high => "a segmental arch's rise has to be less than {half}"
    :rise_too_low => "a pointed arch's rise has to be more than {half}"
  }
}

pub fn too_many_sheets(excess: TooManySheets) -> Text {
  needed = excess.needed?.with_commas() else "billions of"
  problem = "the templates would take {needed} sheets, and the limit is {max_sheets.with_commas()}"
  "{problem}. Check the lengths and their --unit, or choose a larger --paper"
}

const too_small = "even with no mortar, a stone would have an edge under 0.1 mm. Use fewer stones, or check the lengths and their --unit"

pub fn cannot_cut(problem: CuttingProblem, design: Design) -> Text {
  // The width isn't to blame if no other would work, and the plain arch is refused too.
  if problem is :key_too_wide | :key_too_narrow and no_width_works(design) {
    plain = design.with_plain_keystone()
    _ = ring.cut_stones(plain) catch plain_problem { return cannot_cut(plain_problem, plain) }
  }

  match problem {
    :wrong_count => "a keystone needs an odd number of stones, 3 or more"
    :lost_stone(position) => lost_stone(position, design)
    :key_too_wide => key_too_wide(design)
    :key_too_narrow => too_small
    :key_too_shallow => key_too_shallow(design)
  }
}

// Whether even the widest keystone that can be typed has no inner edge.
fn no_width_works(design: Design) -> Bool {
  widest = Ring.of(design, widest_keystone(design, Exact.units(1))) else return true
  not widest.has_keystone()
}

fn key_too_wide(design: Design) -> Text {
  widest = design.notation.rounded(widest_keystone(design, design.notation.last_place()))
  "the keystone would swallow the other stones. It can be at most {widest} wide"
}

fn key_too_shallow(design: Design) -> Text {
  "the keystone has to be at least {design.notation.rounded(shallowest_keystone(design))} deep"
}

// The widest multiple of `step` that leaves the other stones enough, or 0 if none does.
fn widest_keystone(design: Design, step: Exact) -> F64 {
  claim result == 0.0 or leaves_side_stones(design, result)

  unit = design.notation.unit
  too_wide = Exact(1_000_000).units / step.units  // No span is wider.
  steps = last_that_fits(too_wide, count => {
    leaves_side_stones(design, unit.to_millimeters(step * count))
  })

  unit.to_millimeters(step * steps)
}

fn leaves_side_stones(design: Design, key_width: F64) -> Bool {
  Ring.of(design, key_width) is some(tried) and tried.has_side_stones()
}

fn shallowest_keystone(design: Design) -> F64 {
  least = (Ring.of(design, design.key_width) else panic("the keystone fits")).least_key_depth()
  design.notation.unit.to_millimeters(design.notation.round_up(least))
}

// Rule 8: a mason who tries a suggestion doesn't get that refusal again.
pub proof fn suggested_depth_is_enough(design: Design) {
  spec retry = Design { ..design, key_depth: shallowest_keystone(design) }
  claim not (ring.cut_stones(retry) fails CuttingProblem.key_too_shallow)
}

pub proof fn suggested_width_leaves_room(design: Design) {
  spec widest = widest_keystone(design, design.notation.last_place())
  spec retry = Design { ..design, key_width: widest }
  claim widest == 0.0 or not (ring.cut_stones(retry) fails CuttingProblem.key_too_wide)
}

fn lost_stone(position: Int, design: Design) -> Text {
  if not fits(design, 0.0) { return too_small }

  notation = design.notation
  problem = "{notation.in_full(design.mortar)} of mortar would swallow stone {position}, leaving no inner edge to cut"
  "{problem}. With this many stones, the mortar can be at most {notation.rounded(thickest_mortar(design))}"
}

fn fits(design: Design, mortar: F64) -> Bool {
  _ = ring.cut_stones(Design { ..design.with_plain_keystone(), mortar }) catch _ { return false }
  true
}

// Searches the thicknesses that a label can show, between none, which fits, and the design's own,
// which doesn't.
fn thickest_mortar(design: Design) -> F64 {
  step = design.notation.unit.to_millimeters(design.notation.last_place())
  too_thick = (design.mortar / step).ceil().to_int() else panic("a thickness is limited")
  F64(last_that_fits(too_thick, count => fits(design, F64(count) * step))) * step
}

// Searches the numbers between 0 and `limit`, of which the lower ones fit. It's 0 if none does.
fn last_that_fits(limit: Int, does_fit: fn(Int) -> Bool) -> Int {
  claim result == 0 or does_fit(result)

  var fitting = 0, too_many = limit
  while too_many - fitting > 1 {
    middle = (fitting + too_many) / 2
    if does_fit(middle) { fitting = middle } else { too_many = middle }
  }

  fitting
}
