# watermark

A Stet package that stamps previews with a mark whose strength adapts to the picture: light on night, dark on snow, and stronger over texture. It compares placements, blends the best one in, and scores each copy of the mark. If you say what the picture is of, the mark goes there. If no placement will do, it fails and says why.

**A score only speaks for the preview at its own size, so stamp each size that you publish.** Don't stamp a large picture and then shrink it, or let a page shrink it. Texture is measured over 15 by 15 pixels, so texture that's much coarser than that counts as calm, and the ink can change within a letter there. A gravel path that's refused at 600 wide can score well at 1800, and the name is still lost once that preview is shrunk to 600.

## Using it

Add it with `stet add DIR stock/watermark`, where DIR is this folder.

```stet
import stock/watermark { Mask, Options, Picture, Rect }

fn main() {
  // A picture has three bytes (RGB) for each pixel. A mask has one: 0 outside, and 255 inside.
  snow = Picture.new(600, 400, List.filled(600 * 400 * 3, u8(245)))
  mark = Mask.new(120, 40, List.filled(120 * 40, u8(255)))
  credit = Mask.new(150, 12, List.filled(150 * 12, u8(255)))
  face = Rect { x: 200, y: 0, width: 200, height: 200 }

  options = Options { columns: 3, rows: 2, min_copies: 4 }
  preview = watermark.stamp(snow, mark, credit, [face], options)

  // preview.picture.rgb has the stamped pixels.
  for each in preview.copies {
    Console.print("the copy at {each.area.x}, {each.area.y} scores {each.legibility}")
  }

  // With a list of subjects, the mark lands on all of them, or the call is refused.
  sled = Rect { x: 30, y: 260, width: 200, height: 100 }
  aimed = watermark.stamp(snow, mark, credit, options: Options { min_cover: 20 }, subjects: [sled])
  for cover in aimed.covers { Console.print("{cover}% of the sled is marked") }

  // With a named spot, the credit line stays put from one preview to the next.
  styled = watermark.stamp(snow, mark, credit, options: Options { credit_spot: :top_left })
  Console.print("the credit line is at {styled.credit.area.x}, {styled.credit.area.y}")
}
```

The first call stamps five copies, and leaves out the one that the face would hide. The second puts one copy on the sled, where it covers 24%. The third has its credit line at the top left. The package reads no file formats and draws no text, so you bring the pixels and the masks.

| Option | Default | Meaning |
|-|-|-|
| `visibility` | 40 | The levels of brightness, of 255, that the mark should stand out by |
| `max_opacity` | 128 | The ceiling on opacity, where 255 is solid ink |
| `min_legibility` | 60 | The score, from 1 to 100, that each copy, the credit line and each piece of that line need |
| `columns`, `rows` | 1, 1 | The grid of copies |
| `min_copies` | all | How many copies have to be legible. The others are left out |
| `credit_margin` | 8 | The pixels between the credit line and the edge, as far as there's room |
| `credit_spot` | none | Where the credit line goes: `:bottom_right`, `:bottom_left`, `:bottom_middle`, `:top_right`, `:top_left` or `:top_middle`. It only goes elsewhere if no placement with the line there would do |
| `min_cover` | 10 | The percentage, from 1 to 100, of each subject that has to be legibly marked |

| `stamp` fails with | When |
|-|-|
| `:illegible(best)` | No placement is legible enough. `best` is the highest `min_legibility` that would work, allowing for any subjects, or 0 if none would |
| `:uncovered(cover, legibility)` | Some placement is legible, but none of those covers every subject enough. These are the highest `min_cover` and the highest `min_legibility` that would work if you changed only that option, or 0 if none would |
| `:mark_too_large` | The copies don't fit in the picture side by side |
| `:credit_too_large` | The credit line is wider or taller than the picture |
| `:credit_blocked` | All six spots for the credit line touch a protected area |

For a demo that draws a winter night, stamps it and saves preview.ppm:

    stet build examples/demo.stet -o tmp/demo && tmp/demo

## How it decides

- **Ink.** A pixel is blended toward white if the 15 by 15 pixels around it are dark, and toward black if they're light. So a letter that crosses a horizon changes ink there.
- **Opacity.** It's the least that moves the pixel's brightness by `visibility` plus the depth of the texture around it, or the ceiling if that's lower. A soft edge gets its share of that. But a pixel that adds to a score always moves by at least one level in some channel, so rounding can't erase it.
- **Legibility.** It's the percentage of `visibility` that's reached above the texture, averaged over the mask. What a protected area or the credit line hides counts as 0. Soft edges count for less, so smoothed lettering tops out near 97 when it's large, and near 75 when it's 12 pixels tall. A partly covered pixel is scored as if that part of it were solid, which flatters it on texture. So keep a mask solid inside its edges, and use `visibility` to make it fainter. The score measures contrast, and hasn't been calibrated against human readers.
- **The credit line.** Every part of it has to be legible, while a copy of the mark is scored as a whole. The line is cut into pieces from its left edge, each as wide as the line is tall, though the last may be narrower. Those are cut again at every row of the mask that has no weight anywhere along it, so each row of lettering has pieces of its own. A line that's taller than it's wide gets the same rule on its side: it's cut from its top into pieces as tall as it's wide, and again at every column with no weight. A piece's score is the percentage of `visibility` that's reached above the texture, averaged by its pixels' weights and rounded down. A pixel's weight is its coverage squared, over 255, to the nearest. So soft edges aren't held against a piece, which scores 100 where all of the visibility is reached. A piece with no weight, such as a space, isn't scored. The line's score is the lowest of its legibility as a whole and its pieces' scores. A piece's score is still a mean, so a loss that's much narrower than a piece, or that takes only part of its height, can still pass. Rows of lettering with no such gap between them still count as one, so leave a clear row between them, all the way along.
- **Placement.** The copies are a whole number of pixels apart, with even gaps, and what's left over goes to the margins. So 100 columns on a picture 599 wide leave about 50 pixels bare at each side. The grid slides through 9 by 9 positions, and each is paired with six spots for the credit line, along the bottom and top edges. The pair with the most legible copies wins, then the highest total score, then the most central grid. To keep the mark from going to an edge for a point or two, 2 points are first taken off that total for each step that the grid is from the middle position, adding the steps across to the steps up or down. That's once for the grid, however many copies it has. Those points aren't taken off any reported score, and don't affect what's legible or what's refused.
- **Subjects.** A subject is a rectangle, which may be empty, stick out of the picture, or overlap anything. Its cover is the percentage of it that's legibly marked. Each stamped copy is scored as if all that's outside the subject were hidden too. Those scores are added up, multiplied by the width and height of the mark's ink, and divided by the number of the subject's pixels that are in the picture. That's rounded down once, at the end, and capped at 100. So a copy that scores 80, and lies wholly on a subject four times its size, gives 20. The ink's size is that of the smallest rectangle that holds all of the mask's pixels with any weight, so a clear border adds nothing. For everything else, including the positions and the reported areas, the mark keeps its whole size. The credit line and a copy that's left out add nothing, what's hidden still counts in the subject's size, and a subject with no pixel in the picture has a cover of 0. Among the legible placements, the one whose least covered subject has the highest cover wins, and the order above only settles ties. The picture is stamped if that cover reaches `min_cover`, and `covers` has each subject's, in your order.
- **A named spot.** With `credit_spot`, the line goes to that one of the six spots, even if another would give higher scores, more copies or a better cover. The grid is chosen in the order above, among the placements that have the line there. You get the answer that you'd get without the option if the spot touches a protected area, or if the line scores less than `min_legibility` there. You also get it if, with the line there, no grid has enough legible copies and covers every subject enough. So naming a spot never gets a picture refused, and never changes a refusal. `credit.area` in the preview says where the line went.

Subjects have three limits:
- No more positions are tried for them. A small subject can fall between the positions, and get the picture refused. More copies or a larger mark make that less likely.
- A cover doesn't say where on the subject the mark is. A crop to the whole subject is never the original, but a crop to part of it can still be clean.
- The gaps inside a mark's ink count toward its size, so a cover isn't the share of pixels that changed. Thin lettering that lies wholly on a subject gives about the same cover as a solid bar would.

## Speed

The loops are vectorized, and spread over the cores. One quick pass over the picture finds the parts that are busy enough to cost legibility, and only those are scored pixel by pixel. The texture is worked out again, a few rows at a time, where the copies are blended in. So a calm picture is the fastest, and one that's all foliage takes up to about twice as long as the mean. If the protected areas break up into more than a few hundred rectangles, the whole picture is scored as if it were busy. After that, each area only adds the time that it takes to blank it out.

These are mean times over a stock agency's batch, on an Intel Xeon with AVX-512:

| Picture | Four cores | One core | The plain version, which isn't tuned at all |
|-|-|-|-|
| 600 by 400 | 0.2 ms | 0.3 ms | 0.15 s |
| 1800 by 1200 | 0.8 ms | 1.8 ms | 1.3 s |
| 6000 by 4000 | 7 ms | 21 ms | 15 s |

The first command times that batch of 2,000 pictures. The second times the plain version too, on one scene with 15 copies.

    stet build examples/batch.stet -o tmp/batch && tmp/batch
    stet build examples/benchmark.stet -o tmp/benchmark && tmp/benchmark

Beside the picture, it needs a byte for every 32 pixels, a copy of each mask (with its width rounded up to a multiple of 64), a few dozen rows for each thread, a few kilobytes for each copy of the mark, and a few dozen bytes for each protected area. For a photo of 6000 by 4000 in that batch, that comes to between 3 and 14 MB.

Subjects cost nothing if there are none. Each one is scored pixel by pixel on one thread, calm or not, and where they overlap that's done again for each. With the batch's marks on four cores:

| Picture | Three subjects, each a sixth of the picture, add | One subject that's the whole picture adds |
|-|-|-|
| 1800 by 1200 | about 0.5 ms | 1 to 2 ms |
| 6000 by 4000 | 3 to 9 ms | 12 to 27 ms |

A subject also takes time and 768 bytes for each copy that can slide onto it, and that much again for each spot where the credit line would touch the subject within that copy's reach. So many large subjects on a fine grid are costly: three that are the whole of 1800 by 1200, under 100 by 100 copies, take about 25 ms, or 60 ms to refuse. 100,000 small ones, with one copy, take about two seconds.

## What's proved and what's tested

The claims are at the top of `stamp`, in watermark.stet. They're proved of the vector code that callers run, for every picture, mask and option.

Proved of each preview:
- A pixel is exactly unchanged if it's in a protected area, or if neither the credit line nor a reported copy covers it.
- No color channel has moved further toward black or white than the ceiling allows, to the nearest level.
- The credit line has its mask's size, is inside the picture, and touches no protected area. Wherever its mask is solid, its opacity is at least `visibility`, or the ceiling if that's lower.
- Each copy has the mark's size and is inside the picture. They're in reading order, and don't overlap.
- There are at least as many copies as you asked for. Each of them scores at least `min_legibility`, and so do the credit line and each of its pieces, apart from blank ones.
- No long stretch of a row of lettering in the credit line is wholly lost, whichever way the line runs. Wherever the line has ink, some ink nearby scores at least `min_legibility`. Nearby means less than the mask's shorter side away, both across and down, with no weightless row between the two (or column, if the line is taller than it's wide).
- The credit line changes at least one pixel, and so does each copy. So a preview is never just the original.
- Every subject has a cover of at least `min_cover`, and the mark has changed at least one pixel inside it. So a crop to a whole subject is never the original.

Proved against src/model.stet, which gives the rules of "How it decides" in exact arithmetic. Here a placement is *acceptable* if it's one of those that are tried, the credit line and enough copies are legible in it, and every subject reaches `min_cover`.
- Every byte of the preview is the model's. So the credit line and each reported copy are drawn with the right ink and opacity, except where a protected area or the line's rectangle hides a copy.
- Every score and cover is the model's. That includes the parts of the picture that are skipped as calm.
- A clear border never raises a cover. With its ink in the same place, a copy whose mask has a border with no weight scores no higher, and adds no more to a subject's cover.
- The credit line is at the spot that you named if any acceptable placement has it there, and otherwise it goes elsewhere.
- The placement is the best acceptable one. If the line is at your spot, that's the best of those that have it there. All of its legible copies are reported.
- If the grid would be legible in the middle, with the credit line where it is, it only goes elsewhere to gain some cover, a copy, or more than 2 points for each step.
- `stamp` refuses if no placement is acceptable, and only then, whichever spot you name and however far from the middle the grid would have to go. It gives the first reason that applies. Each number in a refusal is the highest value of its option that would work, or 0 if none would.

Also proved:
- Every valid call of `stamp` ends with a preview or a refusal, and never panics.
- `Picture.new` and `Mask.new` never panic. They succeed if the width and height are at least 1 and the number of bytes matches, and only then. They keep the size and the bytes that you gave.

Where the proofs stop:
- **Scores aren't measured on the preview.** The model works them out before the blend. That a solid pixel shows what it scored, to within two levels, is only tested.
- **A faint mask can show much less than it scores.** An even coverage of 160 scores 62 on the batch's foliage, where it reaches 40% of the visibility. A piece of the credit line with coverage 20 scores 100 on a calm picture, where it moves by 3 levels of the 40 that were asked for. Ink with coverage under 12 counts as blank.
- **A score is a mean,** so part of a legible copy, or of one piece of the credit line, may be lost in texture. If a descender, a frame or a slant leaves no weightless row between two rows of lettering, a whole row can be lost and still pass.
- **A cover is made of scores, and counts the whole rectangle around the mark's ink.** So a border is only clear if all of its coverage is under 12. Stray specks in far corners stretch that rectangle, and can get a cover of 100 for changing 1% of the subject.
- **They rely on Stet's compiler and standard library,** such as its sorting and its parallel loops, and on memory not running out. They say nothing about speed, or how much memory is used.

Only tested:
- The pixels, scores, covers and refusals are the same as those of the plain version in src/plain.stet, which shares no code with the model. `stet test` compares small jobs, and jobs with several bands and regions. test/same_as_plain.sh compares the optimized build, with and without AVX-512, on pictures of up to 6000 by 4000. Some of its runs have a new seed each time, and up to 40 by 40 copies, 1,500 protected areas, or 12 subjects. With subjects, its pictures go up to 1800 by 1200, and with a named spot, up to 300 by 200. Masks with gaps between their rows go on pictures of up to 400 by 300.
- Calling `stamp` again with a number from its refusal works, and one more than that doesn't. The refusal's message names the right option for each number.
- A million protected areas don't take long, with or without subjects (test/many_areas.sh), and the memory for scores doesn't grow with the number of busy or protected areas.
- The example above works in a program that gets the package from `stet add` (test/as_a_package.sh). `stet add` counts some 290 unproved guards, since it doesn't use the claims. But that program can say `must only panic explicitly`, and `stet prove` then shows in a minute or two that none of them fails (slow/as_a_proved_package.sh).

Checked at run time: a call isn't valid, and panics, if an option is out of range, such as more `min_copies` than the grid holds. The same goes for a `Rect` with a negative width or height, and for a mask of more than 2^40 pixels.
