// Stamps a scene that has both night and snow, prints the scores, and saves preview.ppm.

import io
import watermark { Options }
import ./artwork

fn main() {
  photo = artwork.winter_night(1200, 800)
  mark = artwork.lettering("PREVIEW", 56)
  credit = artwork.lettering("PHOTO: EVE WINTER", 24)

  options = Options { columns: 3, rows: 5, min_copies: 10 }
  preview = watermark.stamp(photo, mark, credit, [artwork.cabin_in(photo)], options)

  for each in preview.copies {
    Console.print("mark at {each.area.x}, {each.area.y} scores {each.legibility}")
  }

  Console.print("credit line scores {preview.credit.legibility}")

  picture = preview.picture
  io.save("preview.ppm", concat(["P6 {picture.width} {picture.height} 255\n", picture.rgb]))
}
