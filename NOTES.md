# Notes

## Open questions about the spec
- **What is "visibility"?** Taken as how far the mark moves a pixel's brightness (0 to 255), over and above the texture around that pixel.
- **What is a "placement"?** Taken as a grid of copies of the mark, shifted as a whole, together with a spot for the credit line.
- **What if only some copies are legible?** By default that placement won't do. The caller may settle for fewer copies, and the illegible ones are then left out.
- **What is "the plain version"?** Taken as a slow version of this package, without SIMD, which has to give the same previews and the same refusals.

## Rules that must always hold
1. A pixel that neither the mark nor the credit line covers is exactly as it was.
2. A pixel in a protected area is exactly as it was.
3. No pixel is stamped more opaquely than my ceiling.
4. The credit line is whole: no edge, protected area or copy of the mark cuts into it.
5. Everything that's stamped is as legible as I asked. If no placement is, I'm told so, and only then.
6. The fast code gives the same preview, scores and refusals as the plain version.
