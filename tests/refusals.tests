// What a refusal says, and that its numbers are true.

import random
import watermark { Options, Percent, Refusal }
import /src/samples { Job, even_mask, rect_at }

// Whether the job is stamped, once the option of that name has that value.
fn works_with(job: Job, option: Str, value: Int) -> Bool {
  options = match option {
    "min_legibility" => Options { ..job.options, min_legibility: value }
    "min_cover" => Options { ..job.options, min_cover: value }
    else => panic("a refusal gives a number for {option}")
  }

  job.with_options(options).outcome() is :stamped(_)
}

// `best` works, unless it's 0, and neither the next value nor 100 does.
fn expect_highest(job: Job, option: Str, best: Percent) {
  expect best == 0 or works_with(job, option, best)
  expect not works_with(job, option, best + 1) and not works_with(job, option, 100)
}

// Each number in a message, with the option that's last named before it. The closing "0 means none"
// isn't one of them.
fn advice_in(message: Str) -> List<(Text, Int)> {
  var advice = List<(Text, Int)>(), option: Text = "no option"
  for word in message.trim_suffix(", where 0 means none").words() {
    if word.starts_with("min_") { option = word }
    if word.trim_suffix(",").to_int() is some(number) { advice.push((option, number)) }
  }

  advice
}

test "a refusal explains itself" {
  expect "{Refusal.illegible(47)}"
    == "no placement is legible enough: the highest min_legibility that would work is 47, where 0 "
      + "means none"
  expect "{Refusal.uncovered(4, 51)}"
    == "no legible placement covers every subject enough: the highest min_cover that would work "
      + "is 4, and the highest min_legibility is 51, where 0 means none"
}

test "if several refusals apply, the one for the mark comes first, and then those for the line" {
  (protected, long_line) = ([rect_at(0, 0, 300, 100)], even_mask(301, 10))
  (job, expected, message) = each(
    (
      Job { mark: even_mask(301, 20), credit: long_line, protected },
      Refusal.mark_too_large,
      "the copies of the mark don't fit in the picture",
    ),
    (
      Job { credit: long_line, protected },
      Refusal.credit_too_large,
      "the credit line doesn't fit in the picture",
    ),
    (
      Job { protected, subjects: [rect_at(0, 0, 0, 0)] },
      Refusal.credit_blocked,
      "every spot for the credit line touches a protected area",
    ),
  )
  expect job.outcome() is :refused(refusal) and refusal == expected and "{refusal}" == message
}

test "an illegible refusal doesn't call its number the best score, which a subject doesn't lower" {
  (count, best) = each((0, 75), (1, 0))
  subjects = List.filled(count, rect_at(0, 0, 0, 0))
  options = Options { max_opacity: 32, min_legibility: 90 }
  :refused(refusal) = Job { options, subjects }.outcome() else panic("it was stamped")
  expect refusal == :illegible(best)
  expect "{refusal}"
    == "no placement is legible enough: the highest min_legibility that would work is {best}, "
      + "where 0 means none"
}

test "each number in a refusal is the highest at which the same call is stamped" (seed: u32) {
  set_time_limit(120s)
  var rng = random.new(seed)
  job = samples.job_with_subjects(edit rng)
  level = match job.outcome() {
    :refused(:illegible(best)) => best
    :refused(:uncovered(cover, legibility)) => {
      expect_highest(job, "min_cover", cover)
      legibility
    }
    else => return
  }

  expect_highest(job, "min_legibility", level)
}

test "a caller who reads any number in a refusal's message is told the truth" (seed: u32) {
  set_time_limit(120s)
  var rng = random.new(seed)
  job = samples.job_with_subjects(edit rng)
  :refused(refusal) = job.outcome() else return
  advice = advice_in("{refusal}")
  expect advice.is_empty() == (refusal is :mark_too_large | :credit_too_large | :credit_blocked)
  for (name, best) in advice { expect_highest(job, name, best) }
}
