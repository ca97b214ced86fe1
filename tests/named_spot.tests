// When the credit line goes to the spot that `credit_spot` names, and when it leaves it.

import random
import watermark { CreditSpot, Options, Rect }
import /src/options as settings
import /src/plain
import /src/samples { Job, even_mask, flat_picture, patchy_snow, rect_at }
import /src/spots
import ./helpers { expect_placed }

fn is_bottom_left(x: Int, y: Int) -> Bool { x < 120 and y >= 70 }

fn bottom_right_corner() -> Rect { rect_at(240, 80, 60, 20) }

// Two copies fill the picture. The line hides a third of one from a corner, and a sixth of each
// from the middle.
fn tight_job(options: Options) -> Job {
  Job {
    picture: flat_picture(120, 20, 240),
    credit: even_mask(40, 10),
    options: Options { ..options, columns: 2, credit_margin: 0, credit_spot: :top_left },
  }
}

fn named_area(job: Job) -> Rect? {
  spots.named_spot(job.picture.width, job.picture.height, job.credit, job.options)
}

test "the credit line goes to the spot that's named" {
  (credit_spot, x, y) = each(
    (CreditSpot.bottom_right, 212, 82),
    (CreditSpot.bottom_left, 8, 82),
    (CreditSpot.bottom_middle, 110, 82),
    (CreditSpot.top_right, 212, 8),
    (CreditSpot.top_left, 8, 8),
    (CreditSpot.top_middle, 110, 8),
  )
  expect_placed(Job { options: Options { credit_spot } }, [(120, 40, 100)], [], (x, y, 100))
}

test "the line stays at its spot, though another would score higher" {
  picture = patchy_snow(is_bottom_left, [150, 250])
  options = Options { credit_spot: :bottom_left }
  expect_placed(Job { picture, options }, [(120, 40, 100)], [], (8, 82, 81))
  expect_placed(Job { picture }, [(120, 40, 100)], [], (212, 82, 100))
}

test "the line leaves its spot once it scores less than min_legibility there" {
  (min_legibility, line) = each((81, (8, 82, 81)), (82, (212, 82, 100)))
  options = Options { credit_spot: :bottom_left, min_legibility }
  picture = patchy_snow(is_bottom_left, [150, 250])
  expect_placed(Job { picture, options }, [(120, 40, 100)], [], line)
}

test "the line leaves its spot once that touches a protected area" {
  (options, copies) = (Options { credit_spot: :top_left }, [(120, 40, 100)])
  expect_placed(Job { protected: [rect_at(88, 17, 10, 10)], options }, copies, [], (8, 8, 100))
  expect_placed(Job { protected: [rect_at(87, 17, 10, 10)], options }, copies, [], (212, 82, 100))

  edges = [rect_at(0, 0, 300, 20), rect_at(0, 80, 300, 20)]
  expect Job { protected: edges, options }.stamp() fails :credit_blocked
}

test "a spot keeps its name when other spots are blocked" {
  job = Job { protected: [rect_at(0, 80, 300, 20)], options: Options { credit_spot: :top_left } }
  expect_placed(job, [(120, 40, 100)], [], (8, 8, 100))
}

test "the grid makes way for the named spot" {
  grid = Options { columns: 2, rows: 2 }
  expect_placed(
    Job { options: Options { ..grid, credit_spot: :top_left } },
    [(45, 18, 100), (195, 18, 100), (45, 68, 100), (195, 68, 100)],
    [],
    (8, 8, 100),
  )
  expect_placed(
    Job { options: grid },
    [(45, 15, 100), (195, 15, 100), (45, 65, 100), (195, 65, 100)],
    [],
    (110, 82, 100),
  )
}

test "the line stays at its spot, though another would give a better cover" {
  options = Options { credit_spot: :bottom_right, min_cover: each(10, 15) }
  expect_placed(Job { options, subjects: [bottom_right_corner()] }, [(240, 70, 65)], [15])
}

test "the line leaves its spot if a subject can only be covered without it" {
  options = Options { credit_spot: :bottom_right, min_cover: 16 }
  job = Job { options, subjects: [bottom_right_corner()] }
  expect_placed(job, [(240, 80, 100)], [100], (8, 82, 100))
}

test "the line stays at its spot, though another would give more copies" {
  job = tight_job(Options { min_legibility: 70, min_copies: 1 })
  expect_placed(job, [(60, 0, 100)], [], (0, 0, 100))
}

test "the line leaves its spot if enough copies are only legible without it" {
  (min_legibility, copies, line) = each(
    (66, [(0, 0, 66), (60, 0, 100)], (0, 0, 100)),
    (67, [(0, 0, 83), (60, 0, 83)], (40, 10, 100)),
  )
  expect_placed(tight_job(Options { min_legibility }), copies, [], line)
}

test "a refusal's best level allows for every spot, and not just the named one" {
  expect tight_job(Options { min_legibility: 84 }).stamp() fails :illegible(83)
}

test "credit_margin applies to the named spot" {
  flush = Options { credit_spot: :top_right, credit_margin: 0 }
  expect_placed(Job { options: flush }, [(120, 40, 100)], [], (220, 0, 100))

  deep = Options { credit_spot: :top_left, credit_margin: 60 }
  expect_placed(Job { options: deep }, [(150, 40, 100)], [], (60, 45, 100))
}

test "naming a spot either puts the line there or changes nothing, even in a refusal" (seed: u32) {
  set_time_limit(120s)
  var rng = random.new(seed)
  job = samples.job_with_spot(edit rng)
  named = job.outcome()
  free = job.with_options(Options { ..job.options, credit_spot: none }).outcome()
  if named != free {
    expect named is :stamped(preview) and preview.credit.area == named_area(job)
    expect free is :stamped(other) and other.credit.area != named_area(job)
  }
}

test "in generated jobs the line often goes to its spot, and often leaves one where it's legible" {
  set_time_limit(120s)
  var rng = random.new(1), drawn = 0, left = 0
  for _ in 0..300 {
    job = samples.job_with_spot(edit rng)
    :stamped(preview) = job.outcome() else continue
    spot = named_area(job) else panic("the job names a spot")
    if preview.credit.area == spot {
      free = job.with_options(Options { ..job.options, credit_spot: none }).outcome()
      drawn += Int(free != :stamped(preview))
    } else if job.protected.all(area => area.overlap(spot) is none) {
      surveyed = plain.survey_of(job.picture, settings.strength_of(job.options))
      left += Int(plain.line_legibility(surveyed, job.credit, spot) >= job.options.min_legibility)
    }
  }

  expect drawn >= 30 and left >= 5
}
