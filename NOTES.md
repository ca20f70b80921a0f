# Notes

## Open questions
- **Is there mortar under the two lowest stones?** The spec doesn't say. Here there is: a full joint,
  centered on the line from the arc's center through the end of the span. Half of it comes off the
  stone, so the mason has to set the support's face back by the other half.
- **May a pointed arch be lower than a semicircle?** Span and rise alone don't fix such an arch. Here
  both centers are on the springing line (the line across the ends of the span), so a pointed arch's
  rise has to be more than half its span.
- **Is a stone swallowed once its inner edge is gone?** Here it is, however much is left behind it.
  The upright joint of a steep pointed arch can do that to two large stones: a span of 300, a rise of
  900, a depth of 150 and 25 of mortar are refused with 40 stones, but drawn with 41. The alternative
  is to draw those two as three-sided stones that don't reach the opening.
- **Does a small template need all its labels once it's cut out?** Here a stone with an edge under
  about 45 mm may have some lengths only in the sheet's heading, which is cut away. The alternative is
  type smaller than 2 mm, or a tab on the template.

## Rules that must always hold
1. The stones and joints, once assembled, give exactly the span and rise that I asked for.
2. Every joint's center line points at the center of its own arc, apart from the upright joint where
   a pointed arch's halves meet.
3. Every joint is as thick as the mortar all the way along, and half of it comes off each face.
4. If my dimensions can't make the shape, or the mortar would swallow a stone, I'm told why and get
   no drawing. Any other arch within the limits below is drawn.
5. Every stone's template prints at full size, and no part of it is lost between sheets.
6. A template's labels give that stone's position, and the lengths of the edges that are drawn.

## Other rules
- The joints' center lines divide the inner curve into equal lengths, so a pointed keystone is as long
  there as any other stone.
- A stone is swallowed when less than 0.1 mm of its inner edge is left, even if its outer edge remains.
  A pointed keystone needs that much on each side of its point.
- That refusal gives the thickest mortar that would work. An arch whose stones are too small even with
  no mortar gets a different reason.
- Mortar may be 0, and an arch may be a single stone.
- Lengths have up to six decimal places and are at most 1,000,000 in the chosen unit. An arch has at
  most 10,000 stones and 50,000 sheets of templates. The spec gives no limits: these keep the arithmetic
  accurate, and stop a mistyped length from filling the memory.
- Labels are rounded to 0.1 mm, 0.01 cm or 0.001 in, with halves going up. The outlines aren't.
- Left and right are as seen from the front, with the stone's inner edge at the bottom.
- Every sheet is upright, and a stone is drawn on its side if that saves sheets. A template's sheets
  form a full rectangle, even where the outline misses some of them.
- A label that doesn't fit inside the outline is left out there. Each sheet's heading always has it.
  On page 1, a stone that's drawn too small for its number has none.
- A refusal leaves an earlier PDF of the same name as it was.
