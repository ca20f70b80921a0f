# Notes

## Open questions
None.

## Rules that must always hold
1. The stones and joints, once assembled, give exactly the span and rise that I asked for.
2. Every joint's center line points at the center of its own arc, apart from the upright joint where
   a pointed arch's halves meet.
3. Every joint is as thick as the mortar wherever two stones face each other, and half of it comes off
   each face.
4. If my dimensions can't make the shape or the keystone, or the mortar would swallow a stone, I'm told
   why, and no file is written or replaced. Any other arch within the limits below is drawn.
5. Every stone's template prints at full size, and no part of it is lost between sheets.
6. A template's labels give that stone's position, and the lengths of the edges that are drawn.
7. The keystone, as cut, has exactly the width and depth that I asked for, and fits the block that I'm
   told. It wouldn't fit one that's a last place narrower or lower.
8. If I type in the width or depth that a refusal suggests, I don't get that refusal again.
9. Typing a fraction gives exactly the same answer as typing its decimal.
10. `--fractions` never changes a stone's outline, the number of pages, or whether an arch is drawn.
11. Exit code 0 for an arch means that both the PDF and the cutting list were written.

## Other rules
### The stones
- The joint under each of the two lowest stones is centered on the line from the arc's center through the
  end of the span.
- Without `--key-width`, the joints' center lines divide the inner curve into equal lengths, so a pointed
  keystone is as long there as any other stone.
- A stone is swallowed when less than 0.1 mm of its inner edge is left, however much is left behind it.
  A pointed keystone needs that much on each side of its point. The upright joint of a steep pointed
  arch can swallow two large stones: a span of 300, a rise of 900, a depth of 150 and 25 of mortar are
  refused with 40 stones, but drawn with 41.

### What I can type
- Lengths have up to six decimal places and are at most 1,000,000 in the chosen unit. Only the mortar may
  be 0. An arch has from 1 to 10,000 stones, and at most 50,000 sheets of templates. The spec gives no
  limits: these keep the arithmetic accurate, and stop a mistyped length from filling the memory.
- A fraction needn't be in lowest terms, and the whole number in front may be 0. One with a sign, or one
  that README.md doesn't allow, is a mistake in the command line, which names the option. So is
  `--fractions` without `--unit inch`.

### Refusals
I'm given the first of these reasons that applies.
- **The shape** can't be made with this span and rise.
- **The count** is even, or is 1, and I gave `--key-width` or `--key-depth`.
- **A stone can't be cut.**
  - Without `--key-width`, or if no width works, the arch is refused as with neither keystone option. I'm
    told the thickest mortar that works, or that a stone is too small "even with no mortar".
  - Otherwise, if my width swallows the other stones, as any from the span up does, I'm told the widest
    that works with this count and mortar. A width that's too small for the keystone's own inner edge gets
    the "even with no mortar" reason.
- **The keystone's depth** is under 0.1 mm, or makes its joints shorter than its neighbors'. I'm told the
  least that works.
- **The sheets** are over the limit. A flat top over almost level joints can be too wide for them to be
  counted, and I'm then told "billions of sheets".

### How lengths are shown
- A label's last place is 0.1 mm, 0.01 cm or 0.001 in. With `--fractions` it's 1/16 in, and fractions are in
  lowest terms, as in `5-3/8 in`, `3/16 in` and `60 in`.
- A measurement of the arch or a stone goes to the nearest last place, with halves going up, even if that's
  `0 in`.
- A refusal's suggestion goes to the last place on the side that works: down for the mortar and the width,
  and up for the depth. If only a keystone under about 0.3 mm wide would fit, or under 1/16 in with
  `--fractions`, that can give 0, or a width that's too small for its own inner edge.
- The block's width and height go up to a last place, so the block can read wider than the flat `top`. A
  size that's on a mark stays there. So does one that's over by less than a ten-millionth of the unit, which
  allows for error in the arithmetic.
- The lengths that I gave, half the span and the supports' setback are shown in full. With `--fractions`,
  that's as a fraction if it's a whole number of sixty-fourths, and otherwise as a decimal.

### The cutting list and the pages
- With either keystone option, the cutting list has the left side, the keystone and the right side, even if
  they're alike. It gives the keystone's width at the opening, and its block: the smallest upright rectangle
  around it as it stands in the arch.
- Left and right are as seen from the front, with the stone's inner edge at the bottom. A flat top is
  labeled `top`, where the outer arcs would be.
- Page 1 shows all of the keystone, however tall or wide. A flat-topped one always has its number, crossing
  no outline or text. It's just above the top if it doesn't fit in the middle. Any other stone that's drawn
  too small for its number has none.
- Every sheet is upright, and a stone is drawn on its side if that saves sheets. A template's sheets
  form a full rectangle, even where the outline misses some of them.
- In a sheet's heading alone, the line about the arch ends with the keystone options that I gave, width
  first, as in `mortar 3/8 in, key width 7-3/4 in, key depth 14 in`. Its type shrinks if it would be wider
  than the frame.
- A label that doesn't fit inside the outline is left out there. Each sheet's heading always has it.
  So once it's cut out, a template with an edge under about 45 mm may lack some lengths. So may
  a flat-topped keystone that's under about 20 mm deep. Any other has them all, on every paper, and its
  position is turned or made smaller if it would be in their way.
