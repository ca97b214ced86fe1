import random
import ./answer { Imprint }
import ./plain
import ./samples { checker, even_mask, flat_picture, gray_picture }

// Places a mark of 16 by 8 and a credit line of 20 by 4.
fn place_bars(picture: Picture, protected: [Rect] = [], wanted: Options = Options {}) -> Placement {
  place(picture, even_mask(16, 8), even_mask(20, 4), protected, wanted, []).0
}

fn snow() -> Picture { flat_picture(96, 48, 250) }

test "where all is equal, the mark is centered and the credit line is at the bottom right" {
  expect place_bars(snow()) == Placement {
    copies: [Imprint { area: Rect { x: 40, y: 20, width: 16, height: 8 }, legibility: 100 }],
    credit: Imprint { area: Rect { x: 68, y: 36, width: 20, height: 4 }, legibility: 100 },
  }
}

test "the mark and the line move away from a busy part of the picture" {
  placement = place_bars(gray_picture(96, 48, (x, y) => if x < 36 { 20 } else { checker(x, y) }))
  for imprint in placement.copies + [placement.credit] {
    expect imprint.area.right() <= 36 and imprint.legibility == 100
  }
}

test "the mark and the line move out of a protected area" {
  subject = Rect { x: 30, y: 0, width: 66, height: 48 }
  placement = place_bars(snow(), [subject])
  expect placement.copies[0].area.x == 10
  expect placement.credit.area.x == 8
}

test "a hidden copy is left out only if the caller settles for fewer" {
  subject = Rect { x: 32, y: 0, width: 32, height: 48 }
  expect place_bars(snow(), [subject], Options { columns: 3 }) fails :illegible(0)

  placement = place_bars(snow(), [subject], Options { columns: 3, min_copies: each(1, 2) })
  expect placement.copies.map(imprint => imprint.area.x) == [8, 72]
}

test "what the credit line hides counts against a copy" {
  // The credit line has to take half of the mark's rows.
  expect place_bars(flat_picture(20, 8, 0)) fails :illegible(50)
}

test "a refusal gives the highest legibility that can be had" {
  // On snow, a ceiling of 20 darkens by 19 of the 40 levels that are wanted.
  faint = Options { max_opacity: 20 }
  expect place_bars(snow(), [], Options { ..faint, min_legibility: 48 }) fails :illegible(47)
  expect place_bars(snow(), [], Options { ..faint, min_legibility: 47 }).copies[0].legibility == 47
}

test "a legible mark doesn't make up for an illegible credit line" {
  framed = gray_picture(96, 72, (x, y) => if 24 <= y < 48 { 0 } else { checker(x, y) })
  expect place_bars(framed) fails :illegible(1)
}

test "what doesn't fit is refused, and never cropped" {
  expect place_bars(snow(), [], Options {
    columns: each(7, 1 << 56),
    rows: each(1, 1 << 56),
  }) fails :mark_too_large

  expect place_bars(flat_picture(96, 7, 0)) fails :mark_too_large
  expect place_bars(flat_picture(19, 48, 0)) fails :credit_too_large

  wires = [Rect { x: 0, y: 11, width: 96, height: 1 }, Rect { x: 0, y: 36, width: 96, height: 1 }]
  expect place_bars(snow(), wires) fails :credit_blocked
}

type Outcome = placed(Placement) | refused(Refusal)

test "a job is placed or refused as in the plain version" (seed: u32) {
  var rng = random.new(seed)
  job = samples.any_job(edit rng)
  surveyed = plain.survey_of(job.picture, options.strength_of(job.options))
  fast = Outcome.placed(
    place(job.picture, job.mark, job.credit, job.protected, job.options, job.subjects).0
  ) catch refusal {
    :refused(refusal)
  }

  slow = Outcome.placed(
    plain.best_placement(surveyed, job.mark, job.credit, job.protected, job.options, job.subjects)
  ) catch refusal {
    :refused(refusal)
  }

  expect fast == slow
}
