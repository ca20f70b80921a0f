# Notes

## Open questions
None.

## Rules that must always hold
1. The stones and joints, once assembled, give exactly the span and rise that I asked for.
2. Every joint's center line points at the center of its own arc, apart from the upright joint where
   a pointed arch's halves meet.
3. Every joint is as thick as the mortar wherever two stones face each other, and half of it comes off
   each face.
4. If my dimensions can't make the shape or the keystone, or the mortar would swallow a stone, I'm told
   why and get no drawing. Any other arch within the limits below is drawn.
5. Every stone's template prints at full size, and no part of it is lost between sheets.
6. A template's labels give that stone's position, and the lengths of the edges that are drawn.
7. The keystone, as cut, has exactly the width and depth that I asked for, and fits the block that I'm
   told. It wouldn't fit one that's a last place narrower or lower.
8. If I type in the width or depth that a refusal suggests, I don't get that refusal again.
9. Typing a fraction gives exactly the same answer as typing its decimal.
10. `--fractions` never changes a stone's outline, the number of pages, or whether an arch is drawn.
11. Exit code 0 for an arch means that both the PDF and the cutting list were written.

## Other rules
- The two lowest stones sit on a full joint, centered on the line from the arc's center through the end
  of the span. Half of it comes off the stone, and the support's face is set back by the other half.
- A pointed arch's centers are on the springing line (the line across the ends of the span), so its
  rise has to be more than half its span.
- Without `--key-width`, the joints' center lines divide the inner curve into equal lengths, so a pointed
  keystone is as long there as any other stone. With it, they divide what's left on each side equally.
- A stone is swallowed when less than 0.1 mm of its inner edge is left, however much is left behind it.
  A pointed keystone needs that much on each side of its point. The upright joint of a steep pointed
  arch can swallow two large stones: a span of 300, a rise of 900, a depth of 150 and 25 of mortar are
  refused with 40 stones, but drawn with 41.
- That refusal gives the thickest mortar that would work, rounded down to a label's last place. An arch
  whose stones are too small even with no mortar gets a different reason.
- With `--key-width` or `--key-depth`, these refusals come in this order, after the shape's and before
  the limit on sheets:
  1. The count is even, or is 1.
  2. The width swallows the other stones, as any from the span up does. The refusal gives the widest that
     works with this count and mortar, rounded down to a label's last place. If no width works, the arch
     is refused as with neither option. Otherwise, a width that's too small for the keystone's own inner
     edge gets the "even with no mortar" reason. Without `--key-width`, a swallowed stone is refused as
     with neither option.
  3. The depth is under 0.1 mm, or makes the keystone's joints shorter than its neighbors'. The refusal
     gives the least that works, rounded up to a label's last place.
- The widest keystone is rounded down like any other even if only one under about 0.3 mm would fit, or
  under 1/16 in with `--fractions`. That can give 0, or a width that's too small for its own inner edge.
- With either option, the stones are listed as left side, keystone and right side, even if they're alike.
  The listing and page 1 give the keystone's width at the opening, and its block: the smallest upright
  rectangle around it as it stands in the arch. Page 1 shows all of it, however tall or wide.
- In a sheet's heading, the line about the arch ends with the keystone options that I gave, width first,
  as in `mortar 3/8 in, key width 7-3/4 in, key depth 14 in`. Its type shrinks if it would be wider than
  the frame. The cutting list doesn't repeat them.
- A flat top is labeled `top`, where the outer arcs would be.
- Mortar may be 0, and an arch may be a single stone.
- Lengths have up to six decimal places and are at most 1,000,000 in the chosen unit. An arch has at
  most 10,000 stones and 50,000 sheets of templates. The spec gives no limits: these keep the arithmetic
  accurate, and stop a mistyped length from filling the memory.
- Any length, in any unit, may be typed as a fraction: `3/8`, or `72-1/2` with a whole number in front,
  which may be 0. The bottom is 2, 4, 8, 16, 32 or 64. The top is at least 1 and less than the bottom, and
  needn't be in lowest terms. Any other fraction, or one with a sign, is a mistake in the command line,
  which names the option. So is `--fractions` without `--unit inch`.
- A flat top over almost level joints can be too wide for its sheets to be counted. The refusal then
  says "billions of sheets".
- Labels are rounded to 0.1 mm, 0.01 cm or 0.001 in, with halves going up. The outlines aren't.
- The block's width and height are rounded up to a label's last place, in every unit and in fractions, so
  the block can read wider than the flat `top`. A size that's on a mark stays there. So does one that's
  over by less than a ten-millionth of the unit, which allows for error in the arithmetic.
- With `--fractions`, a label's last place is 1/16 in, and fractions are in lowest terms, as in `5-3/8 in`,
  `3/16 in` and `60 in`. A measurement of the arch or a stone goes to the nearest sixteenth,
  with halves going up, even if that's `0 in`. A refusal's suggestion isn't a measurement, and goes to the
  sixteenth on the side that works: down for the mortar and the width, and up for the depth.
- The lengths that I gave, half the span and the supports' setback are shown in full. With `--fractions`,
  that's as a fraction if it's a whole number of sixty-fourths, and otherwise as a decimal. How I typed
  a length never affects how it's shown.
- Left and right are as seen from the front, with the stone's inner edge at the bottom.
- Every sheet is upright, and a stone is drawn on its side if that saves sheets. A template's sheets
  form a full rectangle, even where the outline misses some of them.
- A label that doesn't fit inside the outline is left out there. Each sheet's heading always has it.
  So once it's cut out, a template with an edge under about 45 mm may lack some lengths. So may
  a flat-topped keystone that's under about 20 mm deep. Any other has them all, on every paper, and its
  position is turned or made smaller if it would be in their way.
- On page 1, a flat-topped keystone always has its number, crossing no outline or text. It's just above
  the top if it doesn't fit in the middle. Any other stone that's drawn too small for its number has none.
- A refusal leaves an earlier PDF of the same name as it was.
