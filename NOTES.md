# Notes

## Open questions
- **What should a refusal suggest when only a keystone under about 0.3 mm wide would fit?** Here it's
  rounded down like any other, which can give 0, or a width that's too small for the keystone's own
  inner edge. The alternative is to show more decimal places.

## Rules that must always hold
1. The stones and joints, once assembled, give exactly the span and rise that I asked for.
2. Every joint's center line points at the center of its own arc, apart from the upright joint where
   a pointed arch's halves meet.
3. Every joint is as thick as the mortar wherever two stones face each other, and half of it comes off
   each face.
4. If my dimensions can't make the shape or the keystone, or the mortar would swallow a stone, I'm told
   why and get no drawing. Any other arch within the limits below is drawn.
5. Every stone's template prints at full size, and no part of it is lost between sheets.
6. A template's labels give that stone's position, and the lengths of the edges that are drawn.
7. The keystone, as cut, has exactly the width and depth that I asked for, and fits the block that I'm
   told, give or take the rounding.
8. If I type in the width or depth that a refusal suggests, I don't get that refusal again.

## Other rules
- The two lowest stones sit on a full joint, centered on the line from the arc's center through the end
  of the span. Half of it comes off the stone, and the support's face is set back by the other half.
- A pointed arch's centers are on the springing line (the line across the ends of the span), so its
  rise has to be more than half its span.
- Without `--key-width`, the joints' center lines divide the inner curve into equal lengths, so a pointed
  keystone is as long there as any other stone. With it, they divide what's left on each side equally.
- A stone is swallowed when less than 0.1 mm of its inner edge is left, however much is left behind it.
  A pointed keystone needs that much on each side of its point. The upright joint of a steep pointed
  arch can swallow two large stones: a span of 300, a rise of 900, a depth of 150 and 25 of mortar are
  refused with 40 stones, but drawn with 41.
- That refusal gives the thickest mortar that would work. An arch whose stones are too small even with
  no mortar gets a different reason.
- With `--key-width` or `--key-depth`, these refusals come in this order, after the shape's and before
  the limit on sheets:
  1. The count is even, or is 1.
  2. The width swallows the other stones, as any from the span up does. The refusal gives the widest that
     works with this count and mortar, rounded down to a label's last place. If no width works, the arch
     is refused as with neither option. Otherwise, a width that's too small for the keystone's own inner
     edge gets the "even with no mortar" reason. Without `--key-width`, a swallowed stone is refused as
     with neither option.
  3. The depth is under 0.1 mm, or makes the keystone's joints shorter than its neighbors'. The refusal
     gives the least that works, rounded up to a label's last place.
- With either option, the stones are listed as left side, keystone and right side, even if they're alike.
  The listing and page 1 give the keystone's width at the opening, and its block: the smallest upright
  rectangle around it as it stands in the arch. Page 1 shows all of it, however tall or wide.
- A flat top is labeled `top`, where the outer arcs would be.
- Mortar may be 0, and an arch may be a single stone.
- Lengths have up to six decimal places and are at most 1,000,000 in the chosen unit. An arch has at
  most 10,000 stones and 50,000 sheets of templates. The spec gives no limits: these keep the arithmetic
  accurate, and stop a mistyped length from filling the memory.
- A flat top over almost level joints can be too wide for its sheets to be counted. The refusal then
  says "billions of sheets".
- Labels are rounded to 0.1 mm, 0.01 cm or 0.001 in, with halves going up. The outlines aren't.
- Left and right are as seen from the front, with the stone's inner edge at the bottom.
- Every sheet is upright, and a stone is drawn on its side if that saves sheets. A template's sheets
  form a full rectangle, even where the outline misses some of them.
- A label that doesn't fit inside the outline is left out there. Each sheet's heading always has it.
  So once it's cut out, a template with an edge under about 45 mm may lack some lengths. So may
  a flat-topped keystone that's under about 20 mm deep.
  On page 1, a stone that's drawn too small for its number has none.
- A refusal leaves an earlier PDF of the same name as it was.
