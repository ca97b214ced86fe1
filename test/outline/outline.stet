// Stamps a full photo around a subject that's protected in a million specks, as a tracing of hair
// or branches might be.

import error
import watermark { Mask, Options, Picture, Rect }

fn main() {
  night = Picture.new(6000, 4000, List.filled(3 * 6000 * 4000, u8(0)))
  mark = Mask.new(300, 150, List.filled(300 * 150, u8(255)))
  credit = Mask.new(2000, 20, List.filled(2000 * 20, u8(255)))
  specks = List.filled_by(2000 * 500, index => {
    Rect { x: 3 * (index % 2000), y: 1250 + 3 * (index / 2000), width: 1, height: 1 }
  })

  preview = watermark.stamp(night, mark, credit, specks, Options { columns: 12, rows: 16 })

  // The specks hide one pixel in nine of the copies in the middle six rows.
  for index, each in preview.copies {
    expected = if 5 <= index / 12 < 11 { 88 } else { 100 }
    if each.legibility != expected { fail error.other("copy {index} scores {each.legibility}") }
  }

  if specks.any(speck => preview.picture.at(speck.x, speck.y) != [0, 0, 0]) {
    fail error.other("a protected pixel was changed")
  }

  // The copies fill 36% of the picture, and the specks take a ninth of those that are among them.
  subjects = [
    Rect { x: 0, y: 0, width: 6000, height: 4000 },
    Rect { x: 0, y: 1250, width: 6000, height: 1500 },
  ]
  covers =
    watermark.stamp(night, mark, credit, specks, Options { columns: 12, rows: 16 }, subjects).covers
  if covers != [34, 32] { fail error.other("the covers are {covers}") }
}
