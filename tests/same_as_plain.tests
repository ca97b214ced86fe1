// Compares `stamp` with the plain version, and checks that the generated jobs are worth comparing.
// test/same_as_plain.sh compares larger ones.

import random
import watermark { Options, Rect, Refusal }
import /src/plain
import /src/regions
import /src/samples { Job, Outcome }

fn plain_outcome(job: Job) -> Outcome {
  Job { picture, mark, credit, protected, options, subjects } = job
  preview = plain.stamp(picture, mark, credit, protected, options, subjects) catch refusal {
    return :refused(refusal)
  }

  :stamped(preview)
}

fn expect_same_as_plain(job: Job) { expect job.outcome() == plain_outcome(job) }

test "a small job is stamped or refused as in the plain version" (seed: u32) {
  var rng = random.new(seed)
  expect_same_as_plain(samples.any_job(edit rng))
}

test "small jobs are often stamped, and meet every kind of refusal" {
  var rng = random.new(1), outcomes = List<Outcome>()
  for _ in 0..100 { outcomes.push(samples.any_job(edit rng).outcome()) }

  expect outcomes.count(outcome => outcome is :stamped(_)) >= 30
  expect outcomes.any(outcome => outcome is :refused(:illegible(_)))
  for refusal in [Refusal.mark_too_large, :credit_too_large, :credit_blocked] {
    expect outcomes.has(:refused(refusal))
  }
}

test "a job with subjects gets the plain version's covers and refusals" (seed: u32) {
  set_time_limit(120s)
  var rng = random.new(seed)
  expect_same_as_plain(samples.job_with_subjects(edit rng))
}

test "jobs with subjects are often stamped, and often have a way out if they're refused" {
  set_time_limit(120s)
  var rng = random.new(1), outcomes = List<Outcome>()
  for _ in 0..300 { outcomes.push(samples.job_with_subjects(edit rng).outcome()) }

  expect outcomes.count(outcome => outcome is :stamped(_)) >= 30
  expect outcomes.count(outcome => outcome is :refused(:illegible(1..=100))) >= 10
  expect outcomes.count(outcome => outcome is :refused(:uncovered(1..=100, _))) >= 10
  expect outcomes.count(outcome => outcome is :refused(:uncovered(_, 1..=100))) >= 10
}

test "a job with a named spot is stamped or refused as in the plain version" (seed: u32) {
  set_time_limit(120s)
  var rng = random.new(seed)
  expect_same_as_plain(samples.job_with_spot(edit rng))
}

test "a picture that's split among threads comes out as the plain version's does" {
  set_time_limit(120s)
  var rng = random.new(7)
  picture = samples.patchwork(331, 203, edit rng)
  (mark, credit) = (samples.ragged_mask(70, 9, edit rng), samples.ragged_mask(90, 5, edit rng))
  protected = [Rect { x: 100, y: 50, width: 90, height: 80 }]
  options = Options { columns: 3, rows: 3, min_copies: 4, min_legibility: 20 }
  job = Job { picture, mark, credit, protected, options }
  expect job.outcome() is :stamped(_)
  expect_same_as_plain(job)
}

test "a job with several bands and regions comes out as the plain version's does" (seed: u32) {
  set_time_limit(120s)
  var rng = random.new(seed)
  expect_same_as_plain(samples.scattered_job(edit rng))
}

test "most scattered jobs do have several regions, and many have several bands" {
  var rng = random.new(1), with_regions = 0, with_bands = 0
  for _ in 0..20 {
    job = samples.scattered_job(edit rng)
    :stamped(preview) = job.outcome() else continue
    areas = regions.around((preview.copies + [preview.credit]).map(each => each.area))
    with_regions += Int(areas.size > 1)
    with_bands += Int(regions.cuts(areas, job.picture.height).size > 2)
  }

  expect with_regions >= 15 and with_bands >= 8
}
