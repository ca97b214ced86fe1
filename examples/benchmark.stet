// Times `stamp` from a thumbnail's size up to a full photo's, and checks it against the plain
// version at each size.

import error
import watermark { Options }
import /src/plain
import ./artwork

fn main() {
  for width in [600, 1800, 6000] {
    photo = artwork.winter_night(width, width * 2 / 3)
    mark = artwork.lettering("PREVIEW", width / 20)
    credit = artwork.lettering("PHOTO: EVE WINTER", width / 40)
    protected = [artwork.cabin_in(photo)]
    options = Options { columns: 3, rows: 5, min_copies: 10 }

    plain_start = Clock.monotonic()
    expected = plain.stamp(photo, mark, credit, protected, options, [])
    plain_time = Clock.monotonic() - plain_start

    var best_time = 1h
    for _ in 0..20 {
      picture = copy photo
      start = Clock.monotonic()
      preview = watermark.stamp(picture, mark, credit, protected, options)
      best_time = min(best_time, Clock.monotonic() - start)
      if preview != expected {
        fail error.other("the two versions differ at a width of {width}")
      }
    }

    Console.print(
      "{width} by {photo.height}: {best_time}, and the plain version takes {plain_time}"
    )
  }
}
