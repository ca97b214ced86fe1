# Reviews

The owner has decided all eight points below. Points 1, 2 and 7, and the false message in 5, were changed. Point 6 is now a rule in README.md, and the rest stay as they are.

## 2027-01-09, at 8a9197a: no bug found

### What I tried
- 85,550 generated jobs, against a separate version in C of README.md's "How it decides", which I wrote after reading the model. Pictures went up to 2000 by 2000, with flat grays (many ties), gradients, noise, checkers, soft and blank masks, repeated subjects, up to 700 protected areas, huge rectangles, every spot, and options at both ends of their ranges. About 18,800 were stamped. Every preview's digest, score, cover and refusal agreed, with and without AVX-512. So did 1 by 1, strips of a million pixels, 70,000 by 1,500, and a mark that fills 6000 by 4000.
- Time, on calm and busy pictures of 6000 by 4000: 240,000 copies, a million protected specks with 200 subjects, 10,000 overlapping areas, 300 subjects that are the whole picture, and 100,000 small ones. The last was the slowest, at 1.6 s. A picture of 786 million pixels took 0.6 s.
- The ticket's cases for a named spot, 64 calls as parallel tasks, one core, stamping a preview again, wrong sizes for `Picture.new`, and README.md's example, demo and benchmarks.

### For the owner to decide
Each of these follows the rules as they're written, but could hurt a user. The likeliest to hurt comes first. Unless it says otherwise, the picture is 300 by 100 and gray 240, the mark is 60 by 20 and solid, the credit line is 80 by 10 and solid, and the options are the defaults. A rectangle is (x, y, width, height). The checker is gray 0 where x + y is even, and 255 elsewhere.

1. **A credit in two rows, or one that runs up the side, can be accepted with part of the name lost.** Pieces are only cut from left to right. Should they be cut from top to bottom too?
   - The picture is 300 by 200, with the checker in rows 0 to 21 and 178 to 199. The credit is 200 by 34, and solid but for its rows 16 to 25, which are clear. It's accepted at (92, 158) and scores 67, though its whole lower row is lost. That row scores 2 there by itself. With real lettering and a named spot, I got 64 for a preview whose second row I couldn't read.
   - The picture is 300 by 200, with the checker from row 150 down. The credit is 10 by 150, and the spot is bottom right. It's accepted at (282, 42) and scores 73, with its last 42 rows on the checker. You ruled that such a line is one piece, but with the picture and the line both turned on their sides, it scores 1 at that spot, and the call is refused.
2. **A mark with a clear border gets a cover that it hasn't earned.** README.md says that gaps count toward a mark's size, and a logo that's exported on a full canvas is the worst case. The picture and the mask are 600 by 400, and the mask is solid only in (270, 190, 60, 20). The subject (320, 200, 100, 100) is accepted at `min_cover` 100, with a cover of 100, though only 100 of its 10,000 pixels change, all in one corner. With the mask trimmed to 60 by 20, the call is refused with `uncovered(12, 0)`. Should a clear border count?
3. **The line can leave a named spot that's unprotected and legible.** This is the open question in NOTES.md, and it needs no subject or texture. With a 4 by 4 grid, naming any of the four corners puts the line at the bottom middle, (110, 82), since by default every copy has to be legible. With `min_copies` 15 and bottom right, it stays at (212, 82) and scores 100. The ticket only lets it move from a protected or illegible spot. Is a move better than a refusal here?
4. **A faint part of the credit line passes, even on a calm picture.** With coverage 255 in the line's columns 0 to 9 and 20 in the rest, it's accepted and scores 68. Seven eighths of it move by 3 levels, where 40 were asked for. You've accepted translucent masks on texture, and one faint piece, so this is only a stronger case of those.
5. **Some refusals give no hint of their cause.** NOTES.md or README.md names each of these.
   - On 600 by 400, the subject (200, 150, 100, 100) is stamped. Add (700, 0, 10, 10), which is off the picture, and it's `uncovered(0, 0)`, which doesn't say which subject is at fault. So is the subject (61, 21, 5, 5) by itself, which falls between the positions.
   - With `max_opacity` 32 and `min_legibility` 90, the message is "the best scores 75 out of 100". Add an empty subject, and it's "the best scores 0 out of 100", though no score has changed.
   - The checker starts at column 286, and `credit_margin` is 10. The line is 280 by 10, and solid in columns 0 to 259. It's accepted with 100. Make it 281 wide, with one solid pixel at (280, 9) as a full stop, and it's `illegible(42)`.

## 2027-01-09, at a3dde16: no bug found

### What I tried
I looked where the review above didn't.
- **The previews themselves,** with real lettering (five DejaVu faces, from 10 pixels up), on mottled mid-grays, tiles, stripes and gradients that cross the gray where the ink turns, and one scene at several sizes. On 64 flat colors, at four strengths each, a solid pixel showed what it scored to within one level.
- **Other builds.** 500 jobs of test/compare, of all six kinds, agreed with the plain version in each of JavaScript, Wasm, `--dev`, `--min` and a stack of 256 KB. Valgrind found nothing in 60 more. Node 22's own WASI host crashed on two Wasm runs, which pass with another host. I couldn't build for ARM here.
- **Calls that are interrupted.** A call in a canceled task still gives the right preview. 79 calls were stopped by a limit on time or memory, and each time the next call was right, and the caller's picture was unchanged.
- **Misuse.** 16 ways of putting an option, a `Rect`, a picture or a mask out of range, mostly by editing a field afterward, all panic at the caller's line.
- **Peak memory, and costs that multiply,** mostly at 6000 by 4000. Memory was in line with README.md: 3 MB more for a grid, 13 MB for a large logo, and 1.5 GB for 30 whole-picture subjects under 62,500 copies, which took 6 s to refuse. A million specks with 10,000 subjects took 4 s. The slowest was 100,000 protected areas that are each most of the picture, at 11 s. No real job is like those three.

### For the owner to decide
These follow the rules as they're written, and the five above are still open. The options are the defaults, and nothing is protected.

6. **A scene that's refused as a thumbnail is accepted, with top scores, at a larger size.** Texture is measured over 15 by 15 pixels, however large the picture and the lettering are, so coarse texture counts as calm. The ink also changes within a letter there, at no cost to the score. README.md gives the 15 pixels, but not this effect. Should the texture be measured at the scale of the lettering?
   - The picture is 600k by 400k, and its gray is 128 + 120 sin(πx / 4k) sin(πy / 4k), rounded. The mark is 150k by 30k, and the credit line is 200k by 15k, both solid. With k = 1, it's `illegible(47)`. With k = 3, the mark scores 88 and the line 86. With k = 10, both score 100.
   - With real lettering on random blotches, like gravel, it was `illegible(43)` at 600 wide, and the line scored 85 at 1800 and 98 at 6000. I could read the name at full size, with effort. Once either preview was shrunk to 600 wide, as a web page would show it, I couldn't.
7. **A single mark can go to the picture's very edge for one point of score.** The picture is 600 by 400, in squares of 8 by 8 that are gray 150 and 250 in turn, with 150 at the top left. The mark is 150 by 30 and the credit line is 80 by 10, both solid. The mark goes to (0, 0), where it scores 82, though it would score 81 in the middle. Cutting off the top 30 rows removes it. Naming a subject prevents this. Should a more central grid win when the scores are this close?
8. **Thin lettering is refused even on a blank picture.** On 600 by 400 of gray 240, the credit "Photo: Eve Winter" in DejaVu Sans ExtraLight at 16 pixels (a mask of 142 by 12) is `illegible(56)`. README.md says that lettering that tall tops out near 75, which holds for the regular and serif faces (77 to 78). The refusal doesn't say that the mask is the cause, and not the picture.
