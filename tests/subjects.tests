// How subjects are covered, and how they steer the mark.

import random
import watermark { Mask, Options, Picture, Rect, stamp }
import /src/samples { Job, even_mask, flat_picture, gray_picture, rect_at }
import ./helpers { corner_and_score, expect_placed }

fn product() -> Rect { rect_at(90, 20, 120, 60) }

// The product is a checker of two grays, and so is the rest of the picture.
fn product_shot(inside: [Int; 2], outside: [Int; 2] = [240, 240]) -> Picture {
  gray_picture(
    300,
    100,
    (x, y) => (if product().contains(x, y) { inside } else { outside })[(x + y) % 2],
  )
}

// A solid mark of 60 by 20, in the middle of a larger mask.
fn bordered_mark(width: Size, height: Size, border: u8 = 0) -> Mask {
  ink = rect_at((width - 60) / 2, (height - 20) / 2, 60, 20)
  samples.mask_of(width, height, (x, y) => if ink.contains(x, y) { 255 } else { border })
}

fn cover_by(mark: Mask, picture: Picture, subject: Rect) -> Int {
  options = Options { min_legibility: 1, min_cover: 1 }
  preview = stamp(picture, mark, even_mask(1, 1), [], options, [subject]) catch _ { return 0 }
  preview.covers[0]
}

// The pixels of `area` that are in the picture, and not under the credit line.
fn crop(picture: Picture, area: Rect, line: Rect) -> List<[u8; 3]> {
  var pixels = List<[u8; 3]>()
  for y in 0..picture.height {
    for x in 0..picture.width {
      if area.contains(x, y) and not line.contains(x, y) { pixels.push(picture.at(x, y)) }
    }
  }

  pixels
}

test "each subject is measured by itself, and its cover is reported in order" {
  middle = rect_at(120, 40, 60, 20)
  subjects = [rect_at(90, 30, 120, 40), middle, middle, rect_at(120, -99, 60, 999)]
  preview = Job { subjects }.stamp()
  expect preview.copies.map(corner_and_score) == [(120, 40, 100)]
  expect preview.covers == [25, 100, 100, 20]
}

test "what's protected or under the credit line still counts in a subject's size" {
  job = Job {
    picture: flat_picture(60, 20, 240),
    credit: even_mask(12, 2),
    protected: [rect_at(0, 0, 30, 20)],
    options: Options { min_legibility: 40 },
    subjects: [rect_at(0, 0, 60, 20)],
  }

  expect job.stamp().covers == [48]
}

test "the mark goes to the subject, of which only the part in the picture counts" {
  expect_placed(Job { subjects: [rect_at(20, 10, 100, 40)] }, [(60, 30, 100)], [30])
  expect_placed(Job { subjects: [rect_at(-50, -50, 150, 90)] }, [(30, 20, 100)], [30])
}

test "with no subject, min_cover changes nothing" {
  expect_placed(Job { options: Options { min_cover: each(1, 10, 100) } }, [(120, 40, 100)], [])
}

test "the mark lands on a busy product, though it's more legible beside it" {
  picture = product_shot([150, 250])
  expect_placed(Job { picture, subjects: [product()] }, [(120, 20, 85)], [14])
  expect_placed(Job { picture }, [(30, 40, 100)], [])
}

test "a product that's too busy is refused, with two ways out that both work" {
  options = Options { min_cover: 8 }
  job = Job { picture: product_shot([100, 220]), options, subjects: [product()] }
  expect job.stamp() fails :uncovered(4, 51)
  expect_placed(job.with_options(Options { min_cover: 4 }), [(60, 40, 75)], [4])
  expect_placed(job.with_options(Options { ..options, min_legibility: 51 }), [(90, 20, 51)], [8])
}

test "an illegible picture's best level allows for the subjects" {
  (picture, options) =
    (product_shot([100, 220], [150, 250]), Options { min_cover: 8, min_legibility: 90 })
  expect Job { picture, options, subjects: [product()] }.stamp() fails :illegible(50)
  expect Job { picture, options }.stamp() fails :illegible(81)
}

test "a copy that's left out adds nothing to a cover" {
  options = Options { columns: 3, rows: 3, min_copies: 6 }
  job = Job { picture: product_shot([80, 240]), options, subjects: [product()] }
  expect job.stamp() fails :uncovered(8, 50)

  scores = [100, 100, 100, 100, 50, 91, 100, 65, 78]
  copies = List.filled_by(9, index => (100 * (index % 3), 33 * (index / 3), scores[index]))
  expect_placed(job.with_options(Options { ..options, min_legibility: 50 }), copies, [16])
}

test "the least covered subject decides" {
  near = [rect_at(30, 30, 60, 40), rect_at(100, 40, 20, 10)]
  expect_placed(Job { subjects: near }, [(60, 40, 100)], [25, 100])

  apart = [rect_at(0, 0, 60, 40), rect_at(200, 0, 60, 40)]
  expect Job { subjects: apart }.stamp() fails :uncovered(0, 0)
  expect_placed(
    Job { options: Options { columns: 2 }, subjects: apart },
    [(22, 20, 100), (172, 20, 100)],
    [31, 26],
  )
}

test "a protected area hides the mark on a subject" {
  subject = rect_at(120, 40, 60, 20)
  expect_placed(
    Job { protected: [rect_at(120, 40, 15, 20)], subjects: [subject] },
    [(120, 40, 75)],
    [75],
  )
  expect Job { protected: [subject], subjects: [subject] }.stamp() fails :uncovered(0, 0)
}

test "a subject with no pixel in the picture can't be covered" {
  far = 1 << 56
  subject = each(
    rect_at(300, 0, 60, 20),
    rect_at(130, 45, 0, 9),
    rect_at(-far, -far, far, far),
    rect_at(far, far, far, far),
  )
  expect Job { subjects: [subject] }.stamp() fails :uncovered(0, 0)
}

test "a small subject can fall between the positions that are tried" {
  speck = rect_at(15, 40, 10, 10)
  expect Job { mark: even_mask(10, 10), subjects: [speck] }.stamp() fails :uncovered(0, 0)
}

test "a subject may be as large as its type allows" {
  huge = rect_at(-5, -5, 1 << 56, 1 << 56)
  expect_placed(Job { options: Options { min_cover: 4 }, subjects: [huge] }, [(120, 40, 100)], [4])
}

test "the credit line moves off a subject if it can, and otherwise hides the mark there" {
  corner = rect_at(240, 80, 60, 20)
  expect_placed(Job { subjects: [corner] }, [(240, 80, 100)], [100], (8, 82, 100))

  edges = [rect_at(0, 0, 300, 20), rect_at(0, 80, 200, 20)]
  expect_placed(
    Job { protected: edges, options: Options { min_legibility: 50 }, subjects: [corner] },
    [(240, 80, 56)],
    [56],
  )
}

test "only a mark's ink covers a subject, and a cover is capped at 100" {
  gapped = samples.mask_of(60, 20, (x, _) => if x is 15..=44 { 0 } else { 255 })
  (subject, x) = each((rect_at(135, 40, 30, 20), 90), (rect_at(120, 40, 15, 20), 120))
  job = Job { mark: gapped, subjects: [subject] }
  expect_placed(job, [(x, 40, 100)], [100])
}

test "a logo on a clear canvas doesn't cover a subject that its ink barely touches" {
  set_time_limit(120s)
  (picture, mark) = (flat_picture(600, 400, 240), bordered_mark(600, 400))
  (subject, options) = (rect_at(320, 200, 100, 100), Options { min_cover: 100 })
  expect Job { picture, mark, options, subjects: [subject] }.stamp() fails :uncovered(1, 0)
}

test "a border with no weight adds nothing to a cover, though the copy keeps its whole size" {
  (border, score, cover) = each((u8(0), 100, 16), (u8(11), 85, 14))
  job = Job { mark: bordered_mark(100, 60, border), subjects: [product()] }
  expect_placed(job, [(100, 20, score)], [cover])
  expect job.stamp().copies[0].area == rect_at(100, 20, 100, 60)
  expect Job { subjects: [product()] }.stamp().covers == [16]
}

test "specks in a border stretch the ink's rectangle once they have any weight" {
  (speck, cover) = each((u8(11), 16), (u8(12), 83))
  bordered = bordered_mark(100, 60)
  mark = samples.mask_of(100, 60, (x, y) => {
    if (x, y) is (0, 0) | (99, 59) { speck } else { bordered.at(x, y) }
  })

  expect_placed(Job { mark, subjects: [product()] }, [(100, 20, 99)], [cover])
}

// The bordered mask fills the picture, and its ink is at one of the bare mark's positions.
test "a mark with any clear border never covers more than it would without one" (seed: u32) {
  var rng = random.new(seed)
  mark = samples.gapped_mask(rng.between(1, 70), rng.between(1, 6), edit rng)
  (across, down) = (rng.between(1, 9), rng.between(1, 2))
  (width, height) = (mark.width + 8 * across, mark.height + 8 * down)
  ink = rect_at(across * rng.below(9), down * rng.below(9), mark.width, mark.height)
  haze = u8([0, rng.below(12)][rng.below(2)])
  bordered = samples.mask_of(width, height, (x, y) => {
    if ink.contains(x, y) { mark.at(x - ink.x, y - ink.y) } else { haze }
  })

  picture = samples.mottled(width, height, 60, edit rng)
  subject =
    rect_at(ink.x - rng.below(20), ink.y - rng.below(8), rng.between(20, 90), rng.between(8, 20))
  expect cover_by(bordered, picture, subject) <= cover_by(mark, picture, subject)
}

test "a crop to a subject is never the original, even apart from the credit line" (seed: u32) {
  var rng = random.new(seed)
  job = samples.job_with_subjects(edit rng)
  :stamped(preview) = job.outcome() else return
  for index, subject in job.subjects {
    expect preview.covers[index] >= job.options.min_cover
    expect crop(preview.picture, subject, preview.credit.area)
      != crop(job.picture, subject, preview.credit.area)
  }
}
