// Where the mark and the credit line go, if there's no subject and no named spot.

import random
import watermark { Options, stamp }
import /src/options as settings
import /src/plain
import /src/samples { Job, even_mask, gray_picture, rect_at }
import ./helpers { expect_placed }

test "the mark doesn't go to the edge for one point" {
  set_time_limit(120s)
  tiles = gray_picture(600, 400, (x, y) => [150, 250][(x / 8 + y / 8) % 2])
  job = Job { picture: tiles, mark: even_mask(150, 30) }
  expect_placed(job, [(225, 185, 81)], [], (512, 382, 74))
}

test "the mark leaves the middle for more than 2 points a step, and a tie keeps it there" {
  (protected, placed) = each(
    (rect_at(120, 40, 12, 2), (120, 40, 98)),
    (rect_at(120, 40, 13, 2), (150, 40, 100)),
    (rect_at(0, 20, 300, 62), (120, 0, 100)),
  )
  expect_placed(Job { protected: [protected] }, [placed], [])
}

test "a step costs the grid 2 points, however many copies it has" {
  nicks = [rect_at(45, 40, 12, 2), rect_at(195, 40, 12, 2)]
  job = Job { protected: nicks, options: Options { columns: 2 } }
  expect_placed(job, [(45, 50, 100), (195, 50, 100)], [])
}

test "on an evenly busy picture, the mark only leaves the middle for what it gains" (seed: u32) {
  var rng = random.new(seed)
  (across, down, grain) = (rng.between(2, 8), rng.between(1, 3), rng.between(70, 110))
  mark = even_mask(rng.between(3, 20), rng.between(2, 6))
  picture = gray_picture(mark.width + 8 * across, mark.height + 8 * down, (_, _) => {
    140 + rng.between(-grain, grain)
  })

  options = Options { min_legibility: 1, credit_margin: 0 }
  preview = stamp(picture, mark, even_mask(2, 2), options: options)
  (placed, middle) = (preview.copies[0], rect_at(4 * across, 4 * down, mark.width, mark.height))
  surveyed = plain.survey_of(picture, settings.strength_of(options))
  gain = placed.legibility - plain.legibility(surveyed, mark, middle, [preview.credit.area])
  moves = (placed.area.x - middle.x).abs() / across + (placed.area.y - middle.y).abs() / down
  expect moves == 0 or gain > 2 * moves
}
