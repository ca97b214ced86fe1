import random
import ./src/regions
import ./src/samples { Job, Outcome, even_mask, flat_picture, gray_picture, rect_at }
import ./tests/helpers { expect_placed }

fn stamp_bar(picture: Picture, options: Options = Options {}) -> Preview {
  stamp(picture, even_mask(picture.width, 4), even_mask(6, 2), options: options)
}

// The color in column `x` of the first copy's top row.
fn color_in_mark(preview: Preview, x: Int) -> [u8; 3] {
  preview.picture.at(x, preview.copies[0].area.y)
}

test "one mark is light on night and dark on snow, and as visible on both" {
  preview = stamp_bar(gray_picture(80, 30, (x, _) => if x < 40 { 0 } else { 255 }))
  expect color_in_mark(preview, 0) == [40, 40, 40]
  expect color_in_mark(preview, 79) == [215, 215, 215]
}

test "the mark is stronger over texture, by the texture's depth" {
  preview = stamp_bar(gray_picture(80, 40, (x, y) => if x < 40 { 0 } else { (x + y) % 2 * 30 }))
  expect color_in_mark(preview, 0) == [40, 40, 40]
  expect color_in_mark(preview, 60 + preview.copies[0].area.y % 2) == [55, 55, 55]
}

test "the ceiling wins over the visibility, and the score says so" {
  preview = stamp_bar(flat_picture(20, 30, 0), Options { max_opacity: 30 })
  expect color_in_mark(preview, 0) == [30, 30, 30]
  expect preview.copies[0].legibility == 75 and preview.credit.legibility == 75
}

test "a preview is never returned with nothing to see" {
  night = flat_picture(20, 30, 0)
  (solid, blank) = (even_mask(4, 4), even_mask(4, 4, 0))
  expect stamp(night, blank, solid) fails :illegible(0)
  expect stamp(night, solid, blank) fails :illegible(0)
  expect stamp(night, solid, solid, options: Options { max_opacity: 0 }) fails :illegible(0)
}

test "a faint mark that's accepted isn't rounded away" {
  (shade, coverage, options) = each(
    (u8(0), u8(120), Options { visibility: 1, min_legibility: 40 }),
    (u8(0), u8(12), Options { max_opacity: 10, min_legibility: 2 }),
    (u8(126), u8(60), Options { visibility: 1, min_legibility: 20 }),
  )
  wall = flat_picture(20, 30, shade)
  preview = stamp(wall, even_mask(4, 4, coverage), even_mask(6, 2, coverage), options: options)
  for each in [preview.copies[0], preview.credit] {
    expect preview.picture.at(each.area.x, each.area.y) == [shade + 1; 3]
  }
}

test "a mark as large as the picture goes around a protected area and the credit line" {
  face = Rect { x: 1, y: 1, width: 2, height: 1 }
  preview = stamp(
    flat_picture(5, 3, 0),
    even_mask(5, 3),
    Mask.new(3, 1, [255, 0, 128]),
    [face],
    Options { credit_margin: 0 },
  )
  shades = [[40, 40, 40, 40, 40], [40, 0, 0, 40, 40], [40, 40, 40, 0, 20]]
  expect preview.picture == gray_picture(5, 3, (x, y) => shades[y][x])
  expect preview.copies[0].legibility == 66
}

test "protected areas may be as large and as far away as their type allows" {
  (night, dot) = (flat_picture(20, 30, 0), even_mask(1, 1))
  far = Rect { x: each(-(1 << 56), 1 << 56), y: 0, width: 1 << 56, height: 1 << 56 }
  expect stamp(night, dot, dot, [far]) == stamp(night, dot, dot)
  expect stamp(night, dot, dot, [Rect { ..far, x: 0 }]) fails :credit_blocked
}

// One scene of tiles, with the same lettering, at any size.
fn stamp_tiles(scale: Size) -> Preview {
  tiles = gray_picture(
    40 * scale,
    20 * scale,
    (x, y) => samples.checker(x / (2 * scale), y / (2 * scale)),
  )
  stamp(tiles, even_mask(8 * scale, 4 * scale), even_mask(16 * scale, 4 * scale), options: Options {
    credit_margin: 0,
  })
}

test "a score only speaks for one size: coarse texture counts as calm, and changes the ink" {
  set_time_limit(120s)
  expect stamp_tiles(1) fails :illegible(_)

  large = stamp_tiles(15)
  Rect { x, y, .. } = large.credit.area
  expect large.credit.legibility == 92

  // These are the middles of a black tile and a white one, which are both under the line.
  expect [15, 45].map(across => large.picture.at(x + across, y + 15)[0]) == [u8(40), 215]
}

test "the mark doesn't go to the edge for one point" {
  set_time_limit(120s)
  tiles = gray_picture(600, 400, (x, y) => [150, 250][(x / 8 + y / 8) % 2])
  job = Job { picture: tiles, mark: even_mask(150, 30) }
  expect_placed(job, [(225, 185, 81)], [], (512, 382, 74))
}

test "the mark leaves the middle for more than 2 points a step, and a tie keeps it there" {
  (protected, placed) = each(
    (rect_at(120, 40, 12, 2), (120, 40, 98)),
    (rect_at(120, 40, 13, 2), (150, 40, 100)),
    (rect_at(0, 20, 300, 62), (120, 0, 100)),
  )
  expect_placed(Job { protected: [protected] }, [placed], [])
}

test "a step costs the grid 2 points, however many copies it has" {
  nicks = [rect_at(45, 40, 12, 2), rect_at(195, 40, 12, 2)]
  job = Job { protected: nicks, options: Options { columns: 2 } }
  expect_placed(job, [(45, 50, 100), (195, 50, 100)], [])
}

test "on an evenly busy picture, the mark only leaves the middle for what it gains" (seed: u32) {
  var rng = random.new(seed)
  (across, down, grain) = (rng.between(2, 8), rng.between(1, 3), rng.between(70, 110))
  mark = even_mask(rng.between(3, 20), rng.between(2, 6))
  picture = gray_picture(mark.width + 8 * across, mark.height + 8 * down, (_, _) => {
    140 + rng.between(-grain, grain)
  })

  options = Options { min_legibility: 1, credit_margin: 0 }
  preview = stamp(picture, mark, even_mask(2, 2), options: options)
  (placed, middle) = (preview.copies[0], rect_at(4 * across, 4 * down, mark.width, mark.height))
  surveyed = plain.survey_of(picture, settings.strength_of(options))
  gain = placed.legibility - plain.legibility(surveyed, mark, middle, [preview.credit.area])
  moves = (placed.area.x - middle.x).abs() / across + (placed.area.y - middle.y).abs() / down
  expect moves == 0 or gain > 2 * moves
}

fn plain_outcome(job: Job) -> Outcome {
  Job { picture, mark, credit, protected, options, subjects } = job
  preview = plain.stamp(picture, mark, credit, protected, options, subjects) catch refusal {
    return :refused(refusal)
  }

  :stamped(preview)
}

fn expect_same_as_plain(job: Job) { expect job.outcome() == plain_outcome(job) }

test "it stamps and refuses as the plain version does" (seed: u32) {
  var rng = random.new(seed)
  expect_same_as_plain(samples.any_job(edit rng))
}

test "with subjects, it also gives the plain version's covers and refusals" (seed: u32) {
  set_time_limit(120s)
  var rng = random.new(seed)
  expect_same_as_plain(samples.job_with_subjects(edit rng))
}

// Whether the job is stamped, once the option of that name has that value.
fn works_with(job: Job, option: Str, value: Int) -> Bool {
  options = match option {
    "min_legibility" => Options { ..job.options, min_legibility: value }
    "min_cover" => Options { ..job.options, min_cover: value }
    else => panic("a refusal gives a number for {option}")
  }

  job.with_options(options).outcome() is :stamped(_)
}

// `best` works, unless it's 0, and neither the next value nor 100 does.
fn expect_highest(job: Job, option: Str, best: Percent) {
  expect best == 0 or works_with(job, option, best)
  expect not works_with(job, option, best + 1) and not works_with(job, option, 100)
}

test "each number in a refusal is the highest at which the same call is stamped" (seed: u32) {
  set_time_limit(120s)
  var rng = random.new(seed)
  job = samples.job_with_subjects(edit rng)
  level = match job.outcome() {
    :refused(:illegible(best)) => best
    :refused(:uncovered(cover, legibility)) => {
      expect_highest(job, "min_cover", cover)
      legibility
    }
    else => return
  }

  expect_highest(job, "min_legibility", level)
}

// Each number in a message, with the option that's last named before it. The closing "0 means none"
// isn't one of them.
fn advice_in(message: Str) -> List<(Text, Int)> {
  var advice = List<(Text, Int)>(), option: Text = "no option"
  for word in message.trim_suffix(", where 0 means none").words() {
    if word.starts_with("min_") { option = word }
    if word.trim_suffix(",").to_int() is some(number) { advice.push((option, number)) }
  }

  advice
}

test "a caller who reads any number in a refusal's message is told the truth" (seed: u32) {
  set_time_limit(120s)
  var rng = random.new(seed)
  job = samples.job_with_subjects(edit rng)
  :refused(refusal) = job.outcome() else return
  advice = advice_in("{refusal}")
  expect advice.is_empty() == (refusal is :mark_too_large | :credit_too_large | :credit_blocked)
  for (name, best) in advice { expect_highest(job, name, best) }
}

test "jobs with subjects are often stamped, and often have a way out if they're refused" {
  set_time_limit(120s)
  var rng = random.new(1), outcomes = List<Outcome>()
  for _ in 0..300 { outcomes.push(samples.job_with_subjects(edit rng).outcome()) }

  expect outcomes.count(outcome => outcome is :stamped(_)) >= 30
  expect outcomes.count(outcome => outcome is :refused(:illegible(1..=100))) >= 10
  expect outcomes.count(outcome => outcome is :refused(:uncovered(1..=100, _))) >= 10
  expect outcomes.count(outcome => outcome is :refused(:uncovered(_, 1..=100))) >= 10
}

test "with a named spot, it stamps and refuses as the plain version does" (seed: u32) {
  set_time_limit(120s)
  var rng = random.new(seed)
  expect_same_as_plain(samples.job_with_spot(edit rng))
}

test "generated jobs are often stamped, and meet every kind of refusal" {
  var rng = random.new(1), outcomes = List<Outcome>()
  for _ in 0..100 { outcomes.push(samples.any_job(edit rng).outcome()) }

  expect outcomes.count(outcome => outcome is :stamped(_)) >= 30
  expect outcomes.any(outcome => outcome is :refused(:illegible(_)))
  for refusal in [Refusal.mark_too_large, :credit_too_large, :credit_blocked] {
    expect outcomes.has(:refused(refusal))
  }
}

test "a picture that's split among threads comes out as the plain version's does" {
  set_time_limit(120s)
  var rng = random.new(7)
  picture = samples.patchwork(331, 203, edit rng)
  (mark, credit) = (samples.ragged_mask(70, 9, edit rng), samples.ragged_mask(90, 5, edit rng))
  protected = [Rect { x: 100, y: 50, width: 90, height: 80 }]
  options = Options { columns: 3, rows: 3, min_copies: 4, min_legibility: 20 }
  job = Job { picture, mark, credit, protected, options }
  expect job.outcome() is :stamped(_)
  expect_same_as_plain(job)
}

test "a job with several bands and regions comes out as the plain version's does" (seed: u32) {
  set_time_limit(120s)
  var rng = random.new(seed)
  expect_same_as_plain(samples.scattered_job(edit rng))
}

test "most of those jobs do have several regions, and many have several bands" {
  var rng = random.new(1), with_regions = 0, with_bands = 0
  for _ in 0..20 {
    job = samples.scattered_job(edit rng)
    :stamped(preview) = job.outcome() else continue
    areas = regions.around((preview.copies + [preview.credit]).map(each => each.area))
    with_regions += Int(areas.size > 1)
    with_bands += Int(regions.cuts(areas, job.picture.height).size > 2)
  }

  expect with_regions >= 15 and with_bands >= 8
}

fn covers(mask: Mask, area: Rect, x: Int, y: Int) -> Bool {
  area.contains(x, y) and mask.at(x - area.x, y - area.y) > 0
}

test "only covered, unprotected pixels change, and none by more than the ceiling" (seed: u32) {
  var rng = random.new(seed)
  job = samples.any_job(edit rng)
  :stamped(preview) = job.outcome() else return

  for y in 0..job.picture.height {
    for x in 0..job.picture.width {
      is_covered = covers(job.credit, preview.credit.area, x, y)
        or preview.copies.any(each => covers(job.mark, each.area, x, y))
      is_protected = job.protected.any(area => area.contains(x, y))
      limit = if is_covered and not is_protected { Int(job.options.max_opacity) } else { 0 }
      for channel in 0..3 {
        before = Int(job.picture.at(x, y)[channel])
        change = preview.picture.at(x, y)[channel] - before
        expect -(limit * before + 127) <= 255 * change <= limit * (255 - before) + 127
      }
    }
  }
}

test "an illegible refusal doesn't call its number the best score, which a subject doesn't lower" {
  (count, best) = each((0, 75), (1, 0))
  subjects = List.filled(count, rect_at(0, 0, 0, 0))
  options = Options { max_opacity: 32, min_legibility: 90 }
  :refused(refusal) = Job { options, subjects }.outcome() else panic("it was stamped")
  expect refusal == :illegible(best)
  expect "{refusal}"
    == "no placement is legible enough: the highest min_legibility that would work is {best}, "
      + "where 0 means none"
}

test "a refusal explains itself" {
  expect "{Refusal.illegible(47)}"
    == "no placement is legible enough: the highest min_legibility that would work is 47, where 0 "
      + "means none"
  expect "{Refusal.uncovered(4, 51)}"
    == "no legible placement covers every subject enough: the highest min_cover that would work "
      + "is 4, and the highest min_legibility is 51, where 0 means none"
}
