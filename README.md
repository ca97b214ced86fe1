# watermark

This Stet package stamps preview images with a mark and a credit line. The stamp adapts to the picture, so it's light on night, dark on snow, and stronger over texture. The package compares placements, blends in the best one, and gives each copy of the mark a legibility score from 0 to 100. If no placement will do, it refuses the picture and says why.

**A score only speaks for the preview at its own size, so stamp each size that you publish.** Don't stamp a large picture and then shrink it, or let a page shrink it.

## Stamping a picture

Add the package with `stet add DIR stock/watermark`, where DIR is this folder. It reads no file formats and draws no text, so you bring the pixels and the masks.

```stet
import stock/watermark { Mask, Options, Picture, Rect }

fn main() {
  // A picture has three bytes (RGB) for each pixel. A mask has one, which is its coverage there:
  // 0 outside, and 255 inside.
  snow = Picture.new(600, 400, List.filled(600 * 400 * 3, u8(245)))
  mark = Mask.new(120, 40, List.filled(120 * 40, u8(255)))
  credit = Mask.new(150, 12, List.filled(150 * 12, u8(255)))

  // The face is protected, so it stays as it was, and the copy that it would hide is left out.
  face = Rect { x: 200, y: 0, width: 200, height: 200 }
  options = Options { columns: 3, rows: 2, min_copies: 4 }
  preview = watermark.stamp(snow, mark, credit, [face], options)

  // preview.picture.rgb has the stamped pixels.
  for each in preview.copies {
    Console.print("the copy at {each.area.x}, {each.area.y} scores {each.legibility}")
  }

  // With a list of subjects, the mark lands on all of them, or the call is refused.
  sled = Rect { x: 30, y: 260, width: 200, height: 100 }
  aimed = watermark.stamp(snow, mark, credit, options: Options { min_cover: 20 }, subjects: [sled])
  for cover in aimed.covers { Console.print("{cover}% of the sled is marked") }

  // With a named spot, the credit line stays put from one preview to the next.
  styled = watermark.stamp(snow, mark, credit, options: Options { credit_spot: :top_left })
  Console.print("the credit line is at {styled.credit.area.x}, {styled.credit.area.y}")
}
```

That program prints:

```text
the copy at 40, 80 scores 100
the copy at 440, 80 scores 100
the copy at 40, 280 scores 100
the copy at 240, 280 scores 100
the copy at 440, 280 scores 100
24% of the sled is marked
the credit line is at 8, 8
```

Protected areas and subjects may be empty, overlap, or stick out of the picture. To see a result, run the demo, which stamps a winter night and saves preview.ppm:

    stet build examples/demo.stet -o tmp/demo && tmp/demo

| Option | Default | Meaning |
|-|-|-|
| `visibility` | 40 | The levels of brightness, of 255, that the mark should stand out by |
| `max_opacity` | 128 | The ceiling on opacity, where 255 is solid ink |
| `min_legibility` | 60 | The score, from 1 to 100, that each copy and the credit line need |
| `columns`, `rows` | 1, 1 | The grid of copies |
| `min_copies` | all | How many copies have to be legible. The others are left out |
| `credit_margin` | 8 | The pixels between the credit line and the edge, as far as there's room |
| `credit_spot` | none | `:bottom_right`, `:bottom_left`, `:bottom_middle`, `:top_right`, `:top_left` or `:top_middle` |
| `min_cover` | 10 | The percentage, from 1 to 100, of each subject that has to be legibly marked |

If it refuses, `stamp` fails with the first of these that applies.

| Refusal | When |
|-|-|
| `:mark_too_large` | The copies don't fit in the picture side by side. |
| `:credit_too_large` | The credit line is wider or taller than the picture. |
| `:credit_blocked` | All six spots for the credit line touch a protected area. |
| `:illegible(best)` | No placement is legible enough. `best` is the highest `min_legibility` that would work, allowing for any subjects. |
| `:uncovered(cover, legibility)` | No legible placement covers every subject enough. These are the highest `min_cover` and `min_legibility` that would work if you changed only that option. |

A number in a refusal is 0 if no value would work.

## How it decides

### Ink and scores
A pixel is blended toward white if the 15 by 15 pixels around it are dark, and toward black if they're light. It gets the least opacity that moves its brightness by `visibility` plus the depth of the texture around it, up to the ceiling. A soft edge gets its share of that.

A score is the percentage of `visibility` that's reached above the texture, averaged over the mask. Soft edges count for less, and what a protected area or the credit line hides counts as 0. A pixel with coverage under 12 has no *weight*, and adds nothing.

### The credit line
A copy of the mark is scored as a whole, but every part of the credit line has to be legible.

- The line is cut into *pieces* from its left edge, each as wide as the line is tall.
- Those are cut again at each *gap*, which is a row with no weight anywhere along it.
- A line that's taller than it's wide is cut the same way on its side.
- The line's score is the lowest of its score as a whole and its pieces' scores. A piece with no weight, such as a space, isn't scored.

### Placement
The grid slides through 9 by 9 positions, and each is paired with six spots for the credit line. One of those placements *will do* if the line and enough copies reach `min_legibility`, and every subject reaches `min_cover`. Such placements are compared in this order:

1. The best cover for the least covered subject wins, if there are subjects.
2. Then the most legible copies win.
3. Then the highest total of the copies' and the line's scores wins, after 2 points are taken off for each step from the middle.
4. Then the most central grid wins.

If you name a `credit_spot`, the line goes there unless no placement with it there would do. In that case you get the answer that you'd get without the option.

### Subjects
A subject's *cover* is the percentage of it that's legibly marked. A copy that scores 80, and lies wholly on a subject four times its size, gives a cover of 20. A copy's size here is that of the rectangle around its ink, so a clear border adds nothing. The preview's `covers` has each subject's cover, in your order.

## Limits

- **Coarse texture counts as calm,** because texture is measured over 15 by 15 pixels. A gravel path that's refused at 600 wide can score well at 1800, and the name is lost again once that preview is shrunk.
- **A score measures contrast.** It hasn't been calibrated against human readers.
- **Soft lettering can't score 100.** In an ordinary face, it tops out near 97 when it's large, and near 75 when it's 12 pixels tall. A very thin face scores less, and can be refused even on a blank picture.
- **A faint mask can show much less than it scores.** A piece with coverage 20 scores 100 on a calm picture, though it moves by 3 levels of the 40 that were asked for. So keep a mask solid inside its edges, and use `visibility` to make it fainter.
- **A score is a mean,** so part of a copy or of a piece can be lost in texture. Two rows of lettering with no gap between them count as one, and either can be lost, so leave a clear row all the way along.
- **Every piece counts, however small.** A narrow last piece, a full stop, or an accent or a dot above a gap can get a picture refused.
- **Copies are a whole number of pixels apart,** and what's left over goes to the margins. So 100 columns on a picture 599 wide leave about 50 pixels bare at each side.
- **A small subject can fall between the positions,** and get the picture refused. More copies or a larger mark make that less likely.
- **A cover isn't the share of pixels that changed.** Thin lettering gives about the same cover as a solid bar, and stray specks with any weight stretch the ink's rectangle. A crop to part of a subject can still be clean.
- **An invalid call panics.** That's one with an option out of range, such as more `min_copies` than the grid holds, a `Rect` with a negative size, or a mask of more than 2^40 pixels.

## Speed

The loops are vectorized and spread over the cores, and only the busy parts of a picture are scored pixel by pixel. These are mean times over a stock agency's batch, on an Intel Xeon with AVX-512. A picture that's all foliage takes up to about twice as long.

| Picture | Four cores | One core | The untuned plain version |
|-|-|-|-|
| 600 by 400 | 0.2 ms | 0.3 ms | 0.15 s |
| 1800 by 1200 | 0.8 ms | 1.8 ms | 1.3 s |
| 6000 by 4000 | 7 ms | 21 ms | 15 s |

The largest of those needs 3 to 14 MB beside the picture, and a subject that fills it adds 12 to 27 ms. Each subject also takes time and at least 768 bytes for each copy that can reach it, so many large subjects under a fine grid are costly.

examples/batch.stet times the batch, and examples/benchmark.stet times the plain version too. Build and run them as you would the demo.

## What's proved and what's tested

The proofs are about the code that callers run, and hold for every valid call. The claims are at the top of `stamp` in watermark.stet, apart from those on a clear border, in proved.stet, and those on making a picture or a mask, in src/image.stet.

These are proved of each preview:
- A pixel is unchanged if it's protected, or if it's under neither the credit line nor a reported copy.
- No color channel has moved further than the ceiling allows, to the nearest level.
- The credit line is whole, inside the picture and clear of protected areas. Where it's solid, its opacity is at least `visibility`, or the ceiling if that's lower.
- The copies have the mark's size, are inside the picture and in reading order, and don't overlap.
- There are enough copies. Each reaches `min_legibility`, and so do the credit line and each piece that has any weight.
- Wherever the credit line has weight, some of its ink nearby is legible. Nearby means closer than the line's shorter side, with no gap between.
- The credit line and each copy change at least one pixel.
- Every subject reaches `min_cover`, and the mark has changed a pixel inside it.

These are proved against src/model.stet, which gives the rules of "How it decides" in exact arithmetic:
- Every byte, score and cover is the model's, and every legible copy is reported.
- The credit line is at your named spot just when some placement with it there would do.
- The placement is the best that would do. If the line is at your spot, it's the best of those that have it there.
- A grid that would be legible in the middle, with the line where it is, only leaves to gain cover, a copy, or more than 2 points a step.
- `stamp` refuses just when no placement would do, and gives the reason and the numbers that are described above.
- With its ink in the same place, a mark with a clear border scores no higher, and adds no more to a cover.

It's also proved that `stamp` always ends and never panics. `Picture.new` and `Mask.new` never panic, keep what you gave them, and succeed just when both sides are at least 1 and the number of bytes matches.

The proofs rely on Stet's compiler and standard library, and on memory not running out. They say nothing about speed.

These are only tested:
- A solid pixel of the preview shows what it scored, to within two levels. Scores are worked out before the blend.
- The answers are the same as those of src/plain.stet, which shares no code with the model. test/same_as_plain.sh compares pictures of up to 6000 by 4000, and smaller ones without AVX-512 too.
- Calling `stamp` again with a number from its refusal works, and the message names the right option for each number.
- A million protected areas don't take long (test/many_areas.sh), and the memory for scores doesn't grow with the number of busy or protected areas.
- The example above prints what's shown (test/as_a_package.sh). `stet add` counts some 290 unproved guards, but a program that says `must only panic explicitly` can prove in a minute or two that none fails (slow/as_a_proved_package.sh).

## Finding your way in the code

`stamp` calls src/place.stet to choose a placement, and src/paint.stet to blend it in. Each file in src/ begins by saying what it's for, and NOTES.md has the finer rules.

The claims are written in the terms of src/model.stet and src/promises.stet, and every lemma is in src/lemmas/. The model and the plain version repeat the code on purpose, so don't merge them with it.

The tests of `stamp` are in watermark.tests and tests/, and each module's are beside it. Run `stet prove` and `stet test --scripts` after a change, and slow/as_a_proved_package.sh after a change to a proof.
