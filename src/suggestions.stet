// Finds the lengths that a refusal suggests. They're in millimeters, and each is one that a label
// can show, on the side that works.
import ./design { Design }
import ./ring { CuttingProblem, Ring }
import ./units { Exact }

// Searches between no mortar, which has to fit, and the design's own, which doesn't.
pub fn thickest_mortar(design: Design) -> F64 {
  step = design.notation.unit.to_millimeters(design.notation.last_place())
  too_thick = (design.mortar / step).ceil().to_int() else panic("a thickness is limited")
  F64(last_that_fits(too_thick, count => mortar_fits(design, F64(count) * step))) * step
}

// Whether the arch can be cut with this mortar, and neither keystone option.
pub fn mortar_fits(design: Design, mortar: F64) -> Bool {
  _ = ring.cut_stones(Design { ..design.with_plain_keystone(), mortar }) catch _ { return false }
  true
}

pub fn greatest_key_width(design: Design) -> F64 {
  search_key_widths(design, design.notation.last_place())
}

// Whether even the widest keystone that can be typed has no inner edge.
pub fn no_width_works(design: Design) -> Bool {
  widest = Ring.of(design, search_key_widths(design, Exact.units(1))) else return true
  not widest.has_keystone()
}

// The widest multiple of `step` that leaves the other stones enough, or 0 if none does.
fn search_key_widths(design: Design, step: Exact) -> F64 {
  claim result == 0.0 or leaves_side_stones(design, result)

  unit = design.notation.unit
  too_wide = Exact(1_000_000).units / step.units  // No span is wider.
  steps = last_that_fits(too_wide, count => {
    leaves_side_stones(design, unit.to_millimeters(step * count))
  })

  unit.to_millimeters(step * steps)
}

pub fn leaves_side_stones(design: Design, key_width: F64) -> Bool {
  Ring.of(design, key_width) is some(tried) and tried.has_side_stones()
}

pub fn shallowest_key_depth(design: Design) -> F64 {
  least = (Ring.of(design, design.key_width) else panic("the keystone fits")).least_key_depth()
  design.notation.unit.to_millimeters(design.notation.round_up(least))
}

// Rule 8: a mason who tries a suggestion doesn't get that refusal again.
pub proof fn suggested_width_leaves_room(design: Design) {
  spec widest = greatest_key_width(design)
  spec retry = Design { ..design, key_width: widest }
  claim widest == 0.0 or not (ring.cut_stones(retry) fails CuttingProblem.key_too_wide)
}

pub proof fn suggested_depth_is_enough(design: Design) {
  spec retry = Design { ..design, key_depth: shallowest_key_depth(design) }
  claim not (ring.cut_stones(retry) fails CuttingProblem.key_too_shallow)
}

// Searches the numbers between 0 and `limit`, of which the lower ones fit. It's 0 if none does.
fn last_that_fits(limit: Int, does_fit: fn(Int) -> Bool) -> Int {
  claim result == 0 or does_fit(result)

  var fitting = 0, too_many = limit
  while too_many - fitting > 1 {
    middle = (fitting + too_many) / 2
    if does_fit(middle) { fitting = middle } else { too_many = middle }
  }

  fitting
}
