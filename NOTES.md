# Notes

## Open questions about the spec
None.

## Rules that must always hold
1. A pixel that neither the mark nor the credit line covers is exactly as it was.
2. A pixel in a protected area is exactly as it was.
3. No pixel is stamped more opaquely than my ceiling.
4. The credit line is whole: no edge, protected area or copy of the mark cuts into it.
5. Everything that's stamped is as legible as I asked. That includes every piece of the credit line that has any weight. If no placement is, I'm told so, and only then, and `best` is the highest `min_legibility` that would work.
6. The fast code gives the same preview, scores and refusals as the plain version.
7. The copies have the mark's size, are inside the picture, and don't overlap.
8. A valid call never panics.
9. The credit line and each copy that's reported change the picture, however faint I ask them to be.

## Other rules
- A piece of the credit line counts however little weight it has. So a last piece that's one pixel wide, or one that holds only a full stop, can get a picture refused.
- A copy is never rotated. A protected area or the credit line may hide part of it.
- The credit line hides the mark in its whole rectangle, even where its own mask is clear.
- The credit line adapts as the mark does, with the same visibility and ceiling.
- Among grids that are equally good and equally central, the higher one wins, and then the one further left.
- Among equal spots, the credit line prefers the bottom edge to the top, and then right, left and middle, in that order.
- A protected area may be empty, overlap another, or stick out of the picture.
- A mask's pixel adds nothing to the score if its coverage is under 12.
- A blank mask scores 0, so a blank mark or credit line is refused as illegible.
- Brightness is the Rec. 601 luma of the stored bytes, and blending is done on those bytes, with no gamma correction.
- The ink turns from white to black at the gray from 104 to 152 that the picture has least of, so that a gray wall gets one ink.
- If several refusals apply, the first of these is given: mark too large, credit too large, credit blocked, illegible.
