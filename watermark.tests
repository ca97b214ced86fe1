// What `stamp` does to the pixels. The rest of its tests are in tests/, a file for each topic.

import random
import ./src/samples { Job, even_mask, flat_picture, gray_picture }
import ./tests/helpers { expect_placed }

fn stamp_bar(picture: Picture, options: Options = Options {}) -> Preview {
  stamp(picture, even_mask(picture.width, 4), even_mask(6, 2), options: options)
}

// The color in column `x` of the first copy's top row.
fn color_in_mark(preview: Preview, x: Int) -> [u8; 3] {
  preview.picture.at(x, preview.copies[0].area.y)
}

// One scene of tiles, with the same lettering, at any size.
fn stamp_tiles(scale: Size) -> Preview {
  tiles = gray_picture(
    40 * scale,
    20 * scale,
    (x, y) => samples.checker(x / (2 * scale), y / (2 * scale)),
  )
  stamp(tiles, even_mask(8 * scale, 4 * scale), even_mask(16 * scale, 4 * scale), options: Options {
    credit_margin: 0,
  })
}

fn is_under(mask: Mask, area: Rect, x: Int, y: Int) -> Bool {
  area.contains(x, y) and mask.at(x - area.x, y - area.y) > 0
}

test "one mark is light on night and dark on snow, and as visible on both" {
  preview = stamp_bar(gray_picture(80, 30, (x, _) => if x < 40 { 0 } else { 255 }))
  expect color_in_mark(preview, 0) == [40, 40, 40]
  expect color_in_mark(preview, 79) == [215, 215, 215]
}

test "the mark is light on a dark color and dark on a light one" {
  (color, stamped) =
    each(([u8(200), 30, 30], [u8(213), 82, 82]), ([u8(250), 220, 40], [u8(202), 178, 32]))
  job = Job { picture: Picture.new(300, 100, List.filled_by(3 * 300 * 100, at => color[at % 3])) }
  expect_placed(job, [(120, 40, 100)], [])

  preview = job.stamp()
  for y in 40..60 {
    for x in 120..180 { expect preview.picture.at(x, y) == stamped }
  }
}

test "the mark is stronger over texture, by the texture's depth" {
  preview = stamp_bar(gray_picture(80, 40, (x, y) => if x < 40 { 0 } else { (x + y) % 2 * 30 }))
  expect color_in_mark(preview, 0) == [40, 40, 40]
  expect color_in_mark(preview, 60 + preview.copies[0].area.y % 2) == [55, 55, 55]
}

test "the ceiling wins over the visibility, and the score says so" {
  preview = stamp_bar(flat_picture(20, 30, 0), Options { max_opacity: 30 })
  expect color_in_mark(preview, 0) == [30, 30, 30]
  expect preview.copies[0].legibility == 75 and preview.credit.legibility == 75
}

test "a preview is never returned with nothing to see" {
  night = flat_picture(20, 30, 0)
  (solid, blank) = (even_mask(4, 4), even_mask(4, 4, 0))
  expect stamp(night, blank, solid) fails :illegible(0)
  expect stamp(night, solid, blank) fails :illegible(0)
  expect stamp(night, solid, solid, options: Options { max_opacity: 0 }) fails :illegible(0)
}

test "a faint mark that's accepted isn't rounded away" {
  (shade, coverage, options) = each(
    (u8(0), u8(120), Options { visibility: 1, min_legibility: 40 }),
    (u8(0), u8(12), Options { max_opacity: 10, min_legibility: 2 }),
    (u8(126), u8(60), Options { visibility: 1, min_legibility: 20 }),
  )
  wall = flat_picture(20, 30, shade)
  preview = stamp(wall, even_mask(4, 4, coverage), even_mask(6, 2, coverage), options: options)
  for each in [preview.copies[0], preview.credit] {
    expect preview.picture.at(each.area.x, each.area.y) == [shade + 1; 3]
  }
}

test "a mark as large as the picture goes around a protected area and the credit line" {
  face = Rect { x: 1, y: 1, width: 2, height: 1 }
  preview = stamp(
    flat_picture(5, 3, 0),
    even_mask(5, 3),
    Mask.new(3, 1, [255, 0, 128]),
    [face],
    Options { credit_margin: 0 },
  )
  shades = [[40, 40, 40, 40, 40], [40, 0, 0, 40, 40], [40, 40, 40, 0, 20]]
  expect preview.picture == gray_picture(5, 3, (x, y) => shades[y][x])
  expect preview.copies[0].legibility == 66
}

test "protected areas may be as large and as far away as their type allows" {
  (night, dot) = (flat_picture(20, 30, 0), even_mask(1, 1))
  far = Rect { x: each(-(1 << 56), 1 << 56), y: 0, width: 1 << 56, height: 1 << 56 }
  expect stamp(night, dot, dot, [far]) == stamp(night, dot, dot)
  expect stamp(night, dot, dot, [Rect { ..far, x: 0 }]) fails :credit_blocked
}

test "a score only speaks for one size: coarse texture counts as calm, and changes the ink" {
  set_time_limit(120s)
  expect stamp_tiles(1) fails :illegible(_)

  large = stamp_tiles(15)
  Rect { x, y, .. } = large.credit.area
  expect large.credit.legibility == 92

  // These are the middles of a black tile and a white one, which are both under the line.
  expect [15, 45].map(across => large.picture.at(x + across, y + 15)[0]) == [u8(40), 215]
}

test "only unprotected pixels under a mask change, and none by more than the ceiling" (seed: u32) {
  var rng = random.new(seed)
  job = samples.any_job(edit rng)
  :stamped(preview) = job.outcome() else return

  for y in 0..job.picture.height {
    for x in 0..job.picture.width {
      is_masked = is_under(job.credit, preview.credit.area, x, y)
        or preview.copies.any(each => is_under(job.mark, each.area, x, y))
      is_protected = job.protected.any(area => area.contains(x, y))
      limit = if is_masked and not is_protected { Int(job.options.max_opacity) } else { 0 }
      for channel in 0..3 {
        before = Int(job.picture.at(x, y)[channel])
        change = preview.picture.at(x, y)[channel] - before
        expect -(limit * before + 127) <= 255 * change <= limit * (255 - before) + 127
      }
    }
  }
}
