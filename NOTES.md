# Notes

## Open questions about the spec
None.

## Rules that must always hold
1. A pixel is exactly as it was if it's in a protected area, or if it's under neither the mark nor the credit line.
2. No pixel is stamped more opaquely than my ceiling.
3. The credit line is whole: no edge, protected area or copy of the mark cuts into it.
4. The copies have the mark's size, are inside the picture, and don't overlap.
5. Everything that's stamped is as legible as I asked. That includes every piece of the credit line that has any weight, whichever way the line runs.
6. The credit line and each copy that's reported change the picture, however faint I ask them to be.
7. In an accepted preview, every subject has at least my `min_cover`, and a copy of the mark has changed some pixel inside it. So a crop to a subject is never the original.
8. A clear border never raises the cover that a mark's ink earns where it lies.
9. The credit line only leaves my `credit_spot` if no placement with the line there would do, and then I get the answer that I'd get without the option.
10. I'm refused only if no placement would do, so neither a named spot nor keeping the mark near the middle ever causes or changes a refusal. If the masks fit and the line has a spot, I'm told `illegible` when no placement is legible, and only then. Each number in a refusal is the highest value of its option at which the same call would be stamped, or 0 if there's none.
11. A valid call never panics.
12. The fast code gives the same preview, scores, covers and refusals as the plain version.

## Other rules
### Ink and scores
- Brightness is the Rec. 601 luma of the stored bytes, and blending is done on those bytes, with no gamma correction.
- The ink turns from white to black at the gray from 104 to 152 that the picture has least of, so that a gray wall gets one ink.
- A pixel that adds to a score moves by at least one level in some channel, so rounding can't erase it.
- A pixel's weight is its coverage squared, over 255, to the nearest. A mask's score adds up what's reached by those weights, as a share of its coverage, and is rounded down. A piece's is a share of its weight instead, so soft edges aren't held against it.
- A blank mask scores 0, so a blank mark or credit line is refused as illegible.
- The credit line adapts as the mark does, with the same visibility and ceiling.
- The credit line hides the mark in its whole rectangle, even where its own mask is clear.

### Placement
- The copies are evenly spaced, and are never rotated. Their positions and reported areas go by the mark's whole size, with any clear border.
- The steps from the middle are those across plus those up or down. Their points are taken off once for the grid, however many copies it has, and never off a reported score.
- Among grids that are equally good and equally central, the higher one wins, and then the one further left.
- Among equal spots, the credit line prefers the bottom edge to the top, and then right, left and middle, in that order.

### Subjects
- For a cover, each stamped copy is scored as if all that's outside the subject were hidden too. Those scores are added up, multiplied by the size of the rectangle around the pixels that have weight, and divided by the number of the subject's pixels in the picture, hidden or not. That's rounded down once, and capped at 100. The credit line adds nothing.
- One subject that's empty, off the picture or wholly protected has a cover of 0, so it gets the call refused, whatever the options are.
