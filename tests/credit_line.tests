// How the credit line is scored, piece by piece.

import random
import watermark { Mask, Options, stamp }
import /src/samples { Job, even_mask, flat_picture, gray_picture, patchy_snow, rect_at }
import ./helpers { corner_and_score, expect_placed }

// These bands of columns are under a part of every spot for the usual line.
fn is_side_or_middle(x: Int, _y: Int) -> Bool { x is 0..=27 | 140..=159 | 272..=299 }

// It fits between those bands.
fn small_mark() -> Mask { even_mask(20, 10) }

fn two_rows() -> Mask {
  samples.mask_of(200, 34, (_, y) => if y is 16..=25 { 0 } else { 255 })
}

// It's solid from row 6 down, and has a dot that's that many rows tall at the top of column 40.
fn dotted_line(dot_rows: Size) -> Mask {
  samples.mask_of(80, 20, (x, y) => if y >= 6 or (x == 40 and y < dot_rows) { 255 } else { 0 })
}

fn turned(is_turned: Bool, x: Int, y: Int) -> (Int, Int) {
  if is_turned { (y, x) } else { (x, y) }
}

test "a credit line is refused if part of it is lost in texture, wherever it goes" {
  (even, odd, best) = each((0, 255, 21), (100, 220, 51))
  picture = patchy_snow(is_side_or_middle, [even, odd])
  expect Job { picture, mark: small_mark() }.stamp() fails :illegible(found) and found == best
}

test "the credit line scores what its worst piece does, so a refusal's best level works" {
  picture = patchy_snow(is_side_or_middle, [100, 220])
  preview = Job { picture, mark: small_mark(), options: Options { min_legibility: 51 } }.stamp()
  expect corner_and_score(preview.credit) == (110, 82, 51)
  expect preview.copies.map(corner_and_score) == [(105, 45, 100)]
}

test "the credit line goes where it's evenly legible, and not where its mean is highest" {
  picture = gray_picture(300, 100, (x, y) => {
    if y < 40 { return [150, 250][(x + y) % 2] }
    if x is 0..=17 | 145..=154 | 282..=299 { samples.checker(x, y) } else { 240 }
  })

  preview = Job { picture, mark: small_mark() }.stamp()
  expect corner_and_score(preview.credit) == (212, 8, 81)
  expect preview.copies.map(corner_and_score) == [(105, 45, 100)]
}

test "texture under a space in the credit line costs nothing" {
  spaced = samples.mask_of(80, 10, (x, _) => if x is 20..=59 { 0 } else { 255 })
  picture = patchy_snow(is_side_or_middle)
  preview = Job { picture, mark: small_mark(), credit: spaced }.stamp()
  expect corner_and_score(preview.credit) == (110, 82, 100)
}

test "a piece's softness isn't held against it twice" {
  soft = samples.mask_of(80, 10, (x, _) => if x < 70 { 200 } else { 20 })
  preview = Job { mark: small_mark(), credit: soft }.stamp()
  expect corner_and_score(preview.credit) == (212, 82, 77)
}

test "the credit line's last piece counts, though it's narrower" {
  picture = patchy_snow((x, _) => x is 88..=99 | 187..=198 | 287..=299)
  expect Job { picture, mark: small_mark(), credit: even_mask(85, 10) }.stamp() fails :illegible(37)
}

test "a credit in two rows is refused if one of them is lost, wherever it goes" {
  picture = patchy_snow((_, y) => y is 0..=21 | 178..=199, height: 200)
  expect Job { picture, credit: two_rows() }.stamp() fails :illegible(26)
}

test "a credit in two rows leaves its spot if one of them would be lost there" {
  picture = patchy_snow((_, y) => y >= 178, height: 200)
  options = Options { credit_spot: :bottom_right }
  preview = Job { picture, credit: two_rows(), options }.stamp()
  expect corner_and_score(preview.credit) == (92, 8, 100)
}

test "a dot is a piece of its own if a gap parts it from the letters below" {
  picture = patchy_snow((_, y) => y is 0..=11 | 60..=75)
  expect Job { picture, credit: dotted_line(2) }.stamp() fails :illegible(38)
  expect_placed(Job { picture, credit: dotted_line(6) }, [(120, 40, 100)], [], (212, 72, 99))
}

test "a credit that runs up the side moves, or is refused, if its end would be lost" {
  picture = patchy_snow((_, y) => y >= 150, height: 200)
  options = Options { credit_spot: :bottom_right }
  expect Job { picture, credit: even_mask(10, 150), options }.stamp() fails :illegible(41)

  shorter = Job { picture, credit: even_mask(10, 100), options }.stamp()
  expect corner_and_score(shorter.credit) == (282, 8, 100)
}

// The line spans the picture, so it can't get away. Texture fades over 7 pixels at each side of the
// band, so the band is that much wider than the stretch that it has to swallow.
test "a line is refused if any stretch that's twice its height is lost" (seed: u32) {
  var rng = random.new(seed)
  (height, width) = (rng.between(1, 12), rng.between(150, 200))
  band = rng.between(2 * height, 3 * height) + 14
  from = rng.between(-7, width - band + 7)
  picture = gray_picture(width, 24, (x, y) => {
    if from <= x < from + band { samples.checker(x, y) } else { 240 }
  })

  expect stamp(picture, even_mask(1, 1), even_mask(width, height)) fails :illegible(best)
    and best < 10
}

// The line is kept in the middle of the picture, and the checker reaches 7 pixels past the stretch.
test "a line is refused if a long stretch of one row is lost, whichever way it runs" (seed: u32) {
  var rng = random.new(seed)
  (tall, gap, rows) = (rng.between(1, 9), rng.between(1, 9), rng.between(1, 3))
  height = rows * (tall + gap) - gap
  length = rng.between(2 * height, 4 * height)
  lost =
    rect_at(rng.below(length - 2 * height + 1), rng.below(rows) * (tall + gap), 2 * height, tall)
  busy = rect_at(lost.x - 7, lost.y - 7, lost.width + 14, lost.height + 14)
  (is_upright, haze) = (rng.below(2) == 0, u8(rng.below(12)))

  size = turned(is_upright, length, height)
  credit = samples.mask_of(size.0, size.1, (x, y) => {
    if turned(is_upright, x, y).1 % (tall + gap) < tall { 255 } else { haze }
  })

  picture = gray_picture(size.0 + 30, size.1 + 30, (x, y) => {
    (along, down) = turned(is_upright, x - 15, y - 15)
    if busy.contains(along, down) { samples.checker(x, y) } else { 240 }
  })

  (dot, options) = (even_mask(1, 1), Options { credit_margin: 15 })
  calm = flat_picture(picture.width, picture.height, 240)
  expect stamp(calm, dot, credit, options: options).credit.legibility >= 60
  expect stamp(picture, dot, credit, options: options) fails :illegible(0..=9)
}
