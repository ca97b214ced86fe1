# Notes

## Open questions about the spec
- **Should a translucent mask score less on texture?** Today a partly covered pixel is scored as if part of it were solid, which suits a smoothed edge. But it only gets that share of the opacity, and the texture stays as deep. On the batch's foliage, a mask with an even coverage of 160 scores 62, and so is accepted, though it reaches only 40% of the visibility above the texture. Lettering 12 pixels tall scores 75, and reaches 61%. On a checker of 0 and 80, at a `visibility` of 20, the even mask scores 62 and reaches nothing. Scoring what's reached would refuse more pictures, and the fast scoring would have to be redesigned.
- **Does every part of the credit line have to be legible?** Today only its mean score counts. All of it is inked, but a line whose last quarter is lost in texture scores 73, and is accepted. Scoring it in pieces would refuse more pictures.
- **Should a fine grid reach both edges?** Today the copies are a whole number of pixels apart, and what's left over goes to the margins. So 100 columns on a picture 599 wide leave 50 pixels bare at each side. Letting the gaps differ by a pixel would fill it, but would move the copies of most grids.
- **What is "visibility"?** Taken as how far the mark moves a pixel's brightness (0 to 255), over and above the texture around that pixel.
- **What is a "placement"?** Taken as a grid of copies of the mark, shifted as a whole, together with a spot for the credit line.
- **What if only some copies are legible?** By default that placement won't do. The caller may settle for fewer copies, and the illegible ones are then left out.
- **What is "the plain version"?** Taken as a slow version of this package, without SIMD, which has to give the same previews and the same refusals.

## Rules that must always hold
1. A pixel that neither the mark nor the credit line covers is exactly as it was.
2. A pixel in a protected area is exactly as it was.
3. No pixel is stamped more opaquely than my ceiling.
4. The credit line is whole: no edge, protected area or copy of the mark cuts into it.
5. Everything that's stamped is as legible as I asked. If no placement is, I'm told so, and only then.
6. The fast code gives the same preview, scores and refusals as the plain version.
7. The copies have the mark's size, are inside the picture, and don't overlap.
8. A valid call never panics.
9. The credit line and each copy that's reported change the picture, however faint I ask them to be.

## Other rules
- A copy is never rotated. A protected area or the credit line may hide part of it.
- The credit line hides the mark in its whole rectangle, even where its own mask is clear.
- The credit line adapts as the mark does, with the same visibility and ceiling.
- Among grids that are equally good and equally central, the higher one wins, and then the one further left.
- Among equal spots, the credit line prefers the bottom edge to the top, and then right, left and middle, in that order.
- A protected area may be empty, overlap another, or stick out of the picture.
- A mask's pixel adds nothing to the score if its coverage is under 12.
- A blank mask scores 0, so a blank mark or credit line is refused as illegible.
- Brightness is the Rec. 601 luma of the stored bytes, and blending is done on those bytes, with no gamma correction.
- The ink turns from white to black at the gray from 104 to 152 that the picture has least of, so that a gray wall gets one ink.
- If several refusals apply, the first of these is given: mark too large, credit too large, credit blocked, illegible.
