# Notes

## Open questions
- **Is there mortar under the two lowest stones?** The spec doesn't say. Here there is: a full joint,
  centered on the line from the arc's center through the end of the span. Half of it comes off the
  stone, so the mason has to set the support's face back by the other half.
- **May a pointed arch be lower than a semicircle?** Span and rise alone don't fix such an arch. Here
  both centers are on the springing line (the line across the ends of the span), so a pointed arch's
  rise has to be more than half its span.

## Rules that must always hold
1. The stones and joints, once assembled, give exactly the span and rise that I asked for.
2. Every joint's center line points at the center of its own arc, apart from the upright joint where
   a pointed arch's halves meet.
3. Every joint is as thick as the mortar all the way along, and half of it comes off each face.
4. If my dimensions can't make the shape, or the mortar would swallow a stone, I'm told why and get
   no drawing. Any other arch is drawn.
5. Every stone's template prints at full size, and no part of it is lost between sheets.
6. A template's labels give that stone's position, and the lengths of the edges that are drawn.
