// Compares `stamp` with the plain version, on pictures that are too large for `stet test`. The
// arguments are the kind of job, how many to make up, their greatest width and height, and a seed.
// The first job has just that size. Without a seed, it picks a new one.

import error
import random
import watermark { CreditSpot, Mask, Options, Picture, Preview, Rect, Refusal }
import /src/plain

// A kind of job has a column for each of these:
// - the most copies in each direction, and the most protected areas
// - how many of those areas would fit across the picture
// - the most subjects, and whether half of the jobs go without them
// - whether it names a spot for the credit line
// - whether its masks have rows with no weight, and its credit line may run up the side
// - how many jobs it may take for one to be stamped
table Kind | most_copies: Size | most_areas: Size | areas_across: Size | most_subjects: Size
    | drops_subjects: Bool | names_spot: Bool | has_gaps: Bool | stamped_one_in: Size {
  usual   | 6  | 8    | 4  | 0  | false | false | false | 2
  crowded | 40 | 120  | 16 | 0  | false | false | false | 10
  traced  | 6  | 1500 | 40 | 0  | false | false | false | 10
  aimed   | 6  | 8    | 4  | 4  | false | false | false | 10
  strewn  | 40 | 120  | 16 | 12 | false | false | false | 20
  pinned  | 6  | 8    | 4  | 2  | true  | true  | false | 10
  gapped  | 6  | 8    | 4  | 2  | true  | false | true  | 10
}

// The arguments of one call of `stamp`.
type Job {
  picture: Picture,
  mark: Mask,
  credit: Mask,
  protected: List<Rect>,
  options: Options,
  subjects: List<Rect>,
}

type Outcome = stamped(Preview) | refused(Refusal)

fn outcome_of(attempt: fn() -> Preview fails Refusal) -> Outcome {
  preview = attempt() catch refusal { return :refused(refusal) }
  :stamped(preview)
}

// Small numbers are likelier, so that every scale turns up.
fn any_up_to(most: Size, edit rng: random.Rng) -> Size {
  1 + rng.below(if rng.below(2) == 0 { most } else { 1 + rng.below(most) })
}

// Blocks of color, most of which are calm, with a few specks.
fn any_picture(width: Size, height: Size, edit rng: random.Rng) -> Picture {
  (across, down) = (any_up_to(width, edit rng), any_up_to(height, edit rng))
  colors = List.filled_by(3 * 11, _ => rng.below(256))
  grains = List.filled_by(11, _ => [0, 0, 3, 3, 12, 30, 70, 200][rng.below(8)])
  var rgb = List.filled_by(3 * width * height, at => {
    block = (at / 3 % width / across + 3 * (at / 3 / width / down)) % 11
    u8((colors[3 * block + at % 3] + rng.between(-grains[block], grains[block])).clamp(0, 255))
  })

  for _ in 0..rng.below(40) {
    rgb.chunk(rng.below(width * height), 3).fill(u8(255 * rng.below(2)))
  }

  Picture { width, height, rgb }
}

// Clear, solid and soft columns, in runs that may be longer than a vector.
fn any_mask(most_width: Size, most_height: Size, edit rng: random.Rng) -> Mask {
  (width, height) = (any_up_to(most_width, edit rng), any_up_to(most_height, edit rng))
  run = any_up_to(150, edit rng)
  values =
    List.filled_by(width * height, at => u8([255, rng.below(256), 0, 255][at % width / run % 4]))
  Mask { width, height, values }
}

// Makes every third run of rows too faint to have any weight.
fn add_gaps(edit mask: Mask, edit rng: random.Rng) {
  (run, gap) = (any_up_to(mask.height.ceil_div(2), edit rng), rng.below(3))
  for at in 0..mask.values.size {
    if at / mask.width / run % 3 == gap { mask.values[at] %= 12 }
  }
}

fn any_area(kind: Kind, width: Size, height: Size, edit rng: random.Rng) -> Rect {
  Rect {
    x: rng.below(width + 20) - 10,
    y: rng.below(height + 20) - 10,
    width: rng.below(width / kind.areas_across + 2),
    height: rng.below(height / kind.areas_across + 2),
  }
}

// It may stick out of the picture, and is seldom empty.
fn any_subject(width: Size, height: Size, edit rng: random.Rng) -> Rect {
  (across, down) = (rng.below(width + 1), rng.below(height + 1))
  Rect {
    x: rng.below(width) - across / 2,
    y: rng.below(height) - down / 2,
    width: across,
    height: down,
  }
}

fn any_options(kind: Kind, edit rng: random.Rng) -> Options {
  (columns, rows) = (any_up_to(kind.most_copies, edit rng), any_up_to(kind.most_copies, edit rng))
  Options {
    visibility: u8(any_up_to([60, 60, 255][rng.below(3)], edit rng)),
    max_opacity: u8(256 - any_up_to(256, edit rng)),
    min_legibility: any_up_to(90, edit rng),
    columns,
    rows,
    min_copies: any_up_to(columns * rows, edit rng),
    credit_margin: rng.below(20),
  }
}

fn any_job(kind: Kind, width: Size, height: Size, edit rng: random.Rng) -> Job {
  picture = any_picture(width, height, edit rng)
  var options = any_options(kind, edit rng)
  var mark = any_mask(width.ceil_div(options.columns), height.ceil_div(options.rows), edit rng)
  var credit = any_mask(width, height.ceil_div(8), edit rng)
  protected =
    List.filled_by(rng.below(kind.most_areas + 1), _ => any_area(kind, width, height, edit rng))

  var subjects = List<Rect>()
  if kind.most_subjects > 0 {
    subjects = List.filled_by(
      any_up_to(kind.most_subjects, edit rng),
      _ => any_subject(width, height, edit rng),
    )
    options.min_cover = any_up_to([3, 20][rng.below(2)], edit rng)
  }

  if kind.names_spot { options.credit_spot = CreditSpot.all[rng.below(6)] }
  if kind.has_gaps and rng.below(2) == 0 { credit = any_mask(width.ceil_div(4), height, edit rng) }
  if kind.drops_subjects and rng.below(2) == 0 { subjects.clear() }
  if kind.has_gaps {
    add_gaps(edit mark, edit rng)
    add_gaps(edit credit, edit rng)
  }

  Job { picture, mark, credit, protected, options, subjects }
}

// Returns whether the picture was stamped.
fn compare(job: Job) -> Bool {
  Job { picture, mark, credit, protected, options, subjects } = job
  expected = outcome_of(() => plain.stamp(picture, mark, credit, protected, options, subjects))
  if outcome_of(() => watermark.stamp(picture, mark, credit, protected, options, subjects))
      != expected {
    fail error.other("the two versions differ on a picture of {picture.width} by {picture.height}")
  }

  expected is :stamped(_)
}

fn main() {
  kind = Kind.from_name("{Env.args()[0]}")
    else fail error.other("the kind is one of {Kind.all.map(each => each.name).join(", ")}")
  numbers = Env.args().filter_map(arg => arg.to_int())
  (jobs, width, height) = (numbers[0], numbers[1], numbers[2])

  seed = numbers.get(3) else Random.below(1 << 32)
  Log.line("{jobs} {kind.name} jobs of up to {width} by {height}, from seed {seed}")

  var rng = random.new(seed), stamped = 0
  for job in 0..jobs {
    size = if job == 0 {
      (width, height)
    } else {
      (any_up_to(width, edit rng), any_up_to(height, edit rng))
    }

    if compare(any_job(kind, size.0, size.1, edit rng)) { stamped += 1 }
  }

  if kind.stamped_one_in * stamped < jobs {
    fail error.other("only {stamped} of {jobs} jobs were stamped")
  }

  Console.print("{jobs} jobs agree, and {stamped} were stamped")
}
