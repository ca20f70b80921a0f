import ./samples { Sample }

test "the suggested mortar fits, and the next thickness doesn't" (sample: Sample) {
  design = Design { ..sample.design(), mortar: 10_000.0 }
  if not fits(design, 0.0) { return }

  thickest = thickest_mortar(design)
  expect fits(design, thickest) and not fits(design, thickest + 0.1)
}
