// Inputs that several modules' tests use.

import random
import ../watermark { Preview, Refusal }
import ./image { Mask, Picture }
import ./layout { Shift }
import ./options { CreditSpot, Options }
import ./pixel { Strength }
import ./rect { Rect }
import ./tally { Tally }

// The strength that the default options give.
pub const usual = Strength { visibility: 40, max_opacity: 128 }

// Every shift, in the order that settles a tie.
pub const shifts: List<Shift> = List
  .filled_by(81, index => Shift { across: index % 9, down: index / 9 })
  .sorted_by(shift => shift.order())

pub fn gray_picture(width: Size, height: Size, shade: fn(Int, Int) -> Int) -> Picture {
  rgb = List.filled_by(3 * width * height, at => u8(shade(at / 3 % width, at / 3 / width)))
  Picture { width, height, rgb }
}

pub fn flat_picture(width: Size, height: Size, shade: u8) -> Picture {
  gray_picture(width, height, (_, _) => shade)
}

// Black and white by turns, which is as busy as a picture gets.
pub fn checker(x: Int, y: Int) -> Int { (x + y) % 2 * 255 }

pub fn snow() -> Picture { flat_picture(300, 100, 240) }

// Snow with a checker of two grays in some places.
pub fn patchy_snow(
  is_busy: fn(Int, Int) -> Bool,
  grays: [Int; 2] = [0, 255],
  height: Size = 100,
) -> Picture {
  gray_picture(300, height, (x, y) => if is_busy(x, y) { grays[(x + y) % 2] } else { 240 })
}

// Patches of random colors, each of which is smooth, grainy or very busy.
pub fn patchwork(width: Size, height: Size, edit rng: random.Rng) -> Picture {
  shades = List.filled_by(3 * 5, _ => rng.below(256))
  grains = List.filled_by(5, _ => [0, 0, 10, 60, 255][rng.below(5)])
  rgb = List.filled_by(3 * width * height, at => {
    patch = (at / 3 % width / 19 + 2 * (at / 3 / width / 13)) % 5
    grain = rng.below(2 * grains[patch] + 1) - grains[patch]
    u8((shades[3 * patch + at % 3] + grain).clamp(0, 255))
  })

  Picture { width, height, rgb }
}

// Sixteen parts that are dark, light or a middle gray. Most are smooth, and the rest have up to
// `grain` levels of noise.
pub fn mottled(width: Size, height: Size, grain: Size, edit rng: random.Rng) -> Picture {
  shades = List.filled_by(16, _ => [10, 10, 110, 128, 145, 245][rng.below(6)])
  grains = List.filled_by(16, _ => [0, 0, grain][rng.below(3)])
  gray_picture(width, height, (x, y) => {
    part = x * 4 / width + 4 * (y * 4 / height)
    (shades[part] + rng.between(-grains[part], grains[part])).clamp(0, 255)
  })
}

pub fn mask_of(width: Size, height: Size, coverage: fn(Int, Int) -> u8) -> Mask {
  Mask {
    width,
    height,
    values: List.filled_by(width * height, at => coverage(at % width, at / width)),
  }
}

pub fn even_mask(width: Size, height: Size, coverage: u8 = 255) -> Mask {
  Mask { width, height, values: List.filled(width * height, coverage) }
}

// A mask with clear, solid and soft pixels.
pub fn ragged_mask(width: Size, height: Size, edit rng: random.Rng) -> Mask {
  values = List.filled_by(width * height, _ => u8([0, 255, 255, rng.below(256)][rng.below(4)]))
  Mask { width, height, values }
}

// A ragged mask in which some columns and rows are too faint to have weight.
pub fn gapped_mask(width: Size, height: Size, edit rng: random.Rng) -> Mask {
  (ink, one_in) = (ragged_mask(width, height, edit rng), [2, 5, 20][rng.below(3)])
  columns = List.filled_by(width, _ => rng.below(one_in) == 0)
  rows = List.filled_by(height, _ => rng.below(one_in) == 0)
  mask_of(width, height, (x, y) => if columns[x] or rows[y] {
    u8(rng.below(12))
  } else {
    ink.at(x, y)
  })
}

pub fn rect_at(x: Int, y: Int, width: Int, height: Int) -> Rect { Rect { x, y, width, height } }

// These may be empty, overlap each other, or stick out of a picture of this size.
pub fn scattered_rects(count: Size, width: Size, height: Size, edit rng: random.Rng) -> List<Rect> {
  List.filled_by(count, _ => Rect {
    x: rng.below(width + 6) - 3,
    y: rng.below(height + 6) - 3,
    width: rng.below(width / 2 + 2),
    height: rng.below(height / 2 + 2),
  })
}

// Specks, and strips that run right across or down a picture of this size.
pub fn thin_rects(count: Size, width: Size, height: Size, edit rng: random.Rng) -> List<Rect> {
  List.filled_by(count, _ => {
    speck = Rect { x: rng.below(width), y: rng.below(height), width: 1, height: 1 }
    [speck, Rect { ..speck, x: 0, width }, Rect { ..speck, y: 0, height }][rng.below(3)]
  })
}

// A copy that can't reach a tally's area has no points in it.
pub fn points_of(tally: Tally, column: Size, row: Size, shift: Shift) -> Int {
  tally.points_of(column, row)[shift.index()]
}

// The arguments of one call of `stamp`. The tests' exact answers are worked out for these defaults.
pub data Job {
  picture: Picture = snow(),
  mark: Mask = even_mask(60, 20),
  credit: Mask = even_mask(80, 10),
  protected: List<Rect> = [],
  options: Options = Options {},
  subjects: List<Rect> = [],
}

pub fn Job.stamp(self) -> Preview fails Refusal {
  watermark.stamp(@picture, @mark, @credit, @protected, @options, @subjects)
}

pub type Outcome = stamped(Preview) | refused(Refusal)

pub fn Job.outcome(self) -> Outcome {
  preview = @stamp() catch refusal { return :refused(refusal) }
  :stamped(preview)
}

pub fn Job.with_options(self, options: Options) -> Job { Job { ..self, options } }

// A job that's painted in several regions, which are side by side, or else in several bands. The
// picture is thin and the masks are small, to keep the plain version quick.
pub fn scattered_job(edit rng: random.Rng) -> Job {
  is_wide = rng.below(3) == 0
  (width, height) = if is_wide {
    (rng.between(450, 500), rng.between(3, 8))
  } else {
    (rng.between(3, 6), rng.between(650, 700))
  }

  Job {
    picture: mottled(width, height, 60, edit rng),
    mark: ragged_mask(rng.between(2, 3), rng.between(2, 3), edit rng),
    credit: ragged_mask(3, 2, edit rng),
    protected: List.filled_by(rng.below(6), _ => {
      Rect { x: rng.below(width), y: rng.below(height), width: rng.below(5), height: rng.below(5) }
    }),
    options: Options {
      min_legibility: 1 + rng.below(10),
      columns: if is_wide { 3 } else { 1 },
      rows: if is_wide { 1 } else { rng.between(19, 22) },
      min_copies: 1 + rng.below(3),
      credit_margin: rng.below(9),
    },
  }
}

// A small job with one to three subjects. Some are stamped, and the rest are mostly refused as
// illegible or uncovered.
pub fn job_with_subjects(edit rng: random.Rng) -> Job {
  var job = any_job(edit rng)
  job.options.min_cover = 1 + rng.below([5, 30, 100][rng.below(3)])
  (width, height) = (job.picture.width, job.picture.height)

  // A lower min_legibility only adds cover where some copies are stamped and others are left out.
  if rng.below(2) == 0 {
    job.mark = even_mask(width.ceil_div(4), height.ceil_div(6))
    job.credit = even_mask(1, 1)
    job.options = Options {
      min_legibility: rng.between(60, 100),
      columns: 3,
      rows: 2,
      min_copies: [1, 1, 2, 6][rng.below(4)],
      min_cover: rng.between(10, 25),
    }
  }

  job.subjects = List.filled_by(1 + rng.below(3), _ => {
    area = scattered_rects(1, width, height, edit rng)[0]
    if rng.below(4) == 0 {
      area
    } else {
      Rect {
        ..area,
        x: area.x / 2,
        y: area.y / 2,
        width: area.width + width / 3,
        height: area.height + height / 3,
      }
    }
  })

  job
}

// A small job that names a spot for the credit line, and may have a subject. In half of them two
// copies fill a flat picture, so that what the line hides decides whether a spot will do.
pub fn job_with_spot(edit rng: random.Rng) -> Job {
  var job = any_job(edit rng)
  (width, height) = (job.picture.width, job.picture.height)
  if rng.below(2) == 0 {
    job.picture = flat_picture(width, height, u8(rng.below(256)))
    job.mark = even_mask(max(width / 2, 1), height)
    job.credit = even_mask(width.ceil_div(rng.between(2, 4)), height.ceil_div(2))
    job.protected = scattered_rects(rng.below(2), width, height, edit rng)
    job.options = Options {
      min_legibility: rng.between(50, 85),
      columns: 2,
      min_copies: rng.between(1, 2),
      credit_margin: rng.below(3),
      min_cover: rng.between(50, 100),
    }
  }

  job.options.credit_spot = CreditSpot.all[rng.below(6)]
  job.subjects = scattered_rects(rng.below(2), width, height, edit rng)
  job
}

// A small job. Many of them succeed, and the rest are refused for every reason that there is.
pub fn any_job(edit rng: random.Rng) -> Job {
  (width, height) = (1 + rng.below(100), 1 + rng.below(30))
  (columns, rows) = (1 + rng.below(3), 1 + rng.below(2))
  Job {
    picture: patchwork(width, height, edit rng),
    mark: ragged_mask(1 + rng.below(width / columns + 1), 1 + rng.below(4), edit rng),
    credit: ragged_mask(1 + rng.below(width + 1), 1 + rng.below(3), edit rng),
    protected: scattered_rects(rng.below(4), width, height, edit rng),
    options: Options {
      visibility: u8(1 + rng.below([60, 255][rng.below(2)])),
      max_opacity: u8(rng.below(256)),
      min_legibility: 1 + rng.below(60),
      columns,
      rows,
      min_copies: if rng.below(3) == 0 { none } else { 1 + rng.below(columns * rows) },
      credit_margin: rng.below(5),
    },
  }
}
