# Notes

## Open questions about the spec
None.

## Rules that must always hold
1. A pixel that neither the mark nor the credit line covers is exactly as it was.
2. A pixel in a protected area is exactly as it was.
3. No pixel is stamped more opaquely than my ceiling.
4. The credit line is whole: no edge, protected area or copy of the mark cuts into it.
5. Everything that's stamped is as legible as I asked. That includes every piece of the credit line that has any weight, whichever way the line runs. If no placement is, I'm told that it's illegible, and only then.
6. The fast code gives the same preview, scores, covers and refusals as the plain version.
7. The copies have the mark's size, are inside the picture, and don't overlap.
8. A valid call never panics.
9. The credit line and each copy that's reported change the picture, however faint I ask them to be.
10. In an accepted preview, every subject has at least my `min_cover`, and a copy of the mark has changed some pixel inside it. So a crop to a subject is never the original.
11. I'm refused only if no placement would do. Each number in a refusal is the highest value of its option at which the same call would be stamped, or 0 if there's none.
12. The credit line never leaves my `credit_spot` just because another would score higher. It only leaves if no placement with the line there would do, and then I get the answer that I'd get without the option. So a named spot never causes or changes a refusal.
13. A clear border never raises the cover that a mark's ink earns where it lies.
14. Keeping the mark near the middle never causes or changes a refusal.

## Other rules
- A piece of the credit line counts however little weight it has. So a last piece that's one pixel wide, or one that holds only a full stop, can get a picture refused. So can accents, or the dots of i's, that a gap parts from the letters below.
- A square credit line is cut as a wide one is, at its rows with no weight.
- A copy is never rotated. A protected area or the credit line may hide part of it.
- The credit line hides the mark in its whole rectangle, even where its own mask is clear.
- The credit line adapts as the mark does, with the same visibility and ceiling.
- Among grids that are equally good and equally central, the higher one wins, and then the one further left.
- Among equal spots, unless it goes to the one that I named, the credit line prefers the bottom edge to the top, and then right, left and middle, in that order.
- A protected area or a subject may be empty, overlap another, or stick out of the picture.
- A mask's pixel adds nothing to the score if its coverage is under 12.
- A blank mask scores 0, so a blank mark or credit line is refused as illegible.
- Brightness is the Rec. 601 luma of the stored bytes, and blending is done on those bytes, with no gamma correction.
- The ink turns from white to black at the gray from 104 to 152 that the picture has least of, so that a gray wall gets one ink.
- If several refusals apply, the first of these is given: mark too large, credit too large, credit blocked, illegible, uncovered.
- One subject that's empty, off the picture or wholly protected gets the call refused, whatever the options are.
- With subjects, the number in `illegible` only counts the placements that cover them, so it can be 0 though others score well.
