// Checks of a preview that the tests in this folder share.

import watermark { Imprint }
import /src/samples { Job }

pub fn corner_and_score(each: Imprint) -> (Int, Int, Int) {
  (each.area.x, each.area.y, each.legibility)
}

// The job is stamped, with that corner and score for each copy and for the line, and those covers.
pub fn expect_placed(
  job: Job,
  copies: [(Int, Int, Int)],
  covers: [Int],
  line: (Int, Int, Int) = (212, 82, 100),
) {
  preview = job.stamp()
  expect preview.copies.map(corner_and_score) == copies
  expect preview.covers.map(cover => Int(cover)) == covers
  expect corner_and_score(preview.credit) == line
}
